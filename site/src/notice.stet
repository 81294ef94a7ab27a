// What the page has to tell the viewer. It takes the remark's place, since that keeps off a
// followed rider and the controls, where a toast wouldn't.

var text: Text? = none

// This is kept apart, so that a notice which it covers for a while isn't lost.
var about_cones: Text? = none

// The later of the two shows, but a message about cones is stale once there's a rider's card, and
// no use without a village.
pub fn message(has_card: Bool, lacks_webgpu: Bool) -> Text? {
  if has_card or lacks_webgpu or @about_cones is none { @text } else { @about_cones }
}

// With no `lasts`, it stays until the next notice or the next visit.
pub action show(words: Text, lasts: Duration? = 10s) {
  restart if running

  (@text, @about_cones) = (words, none)

  // A tab that was opened in the background has no frames until somebody looks at it.
  _ = await Window.next_frame()
  await sleep(lasts else return)
  @text = none
}

pub action show_about_cones(words: Text) {
  restart if running

  @about_cones = words
  await sleep(5s)
  @about_cones = none
}

pub fn clear() { (@text, @about_cones) = (none, none) }
