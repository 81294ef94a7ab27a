// What the page has to tell the viewer. It takes the remark's place, since that keeps off a
// followed rider, where a toast wouldn't.

pub var text: Text? = none

// With no `lasts`, it stays until the next notice or the next visit.
pub action show(words: Text, lasts: Duration? = 10s) {
  restart if running

  @text = words

  // A tab that was opened in the background has no frames until somebody looks at it.
  _ = await Window.next_frame()
  await sleep(lasts else return)
  clear()
}

pub fn clear() { @text = none }
