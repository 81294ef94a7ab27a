// The afternoons that have reached dinner. Each is stored by itself, under its own code, so it
// can't be there twice, two tabs can't lose each other's, and one that's damaged doesn't spoil the
// rest.
import json { Json }
import widgets/dialog
import ./day { Day }
import ./diary { Diary }
import ./draw/thumbnail
import ./link
import ./notice

pub const key_prefix = "scrapbook/"

// A later page has a higher `number`, and `picture` is a JPEG.
data Sheet { number: u32, picture: List<u8> }
Sheet is Json { is_saved = true }

// A page can lose its picture and still be opened. With no diary, it can only be removed.
pub data Page { key key: Text, diary: Diary?, picture: File? }

pub var is_open = false

// These are newest first, and are only kept up to date while the scrapbook is open.
pub var pages: List<Page> = []

pub fn open() {
  read_again()
  @is_open = true
}

pub fn close() { (@is_open, @pages) = (false, []) }

pub fn read_again() {
  @pages = sheets().map(((key, sheet)) => Page {
    key,
    diary: link.decode(key[key_prefix.size..]),
    picture: sheet.map(one => Files.from_bytes("page.jpg", "image/jpeg", one.picture)),
  })
}

// All that's stored, newest first, and then any that can't be read.
fn sheets() -> List<(Text, Sheet?)> {
  Storage.keys(:local)
    .filter(key => key.starts_with(key_prefix))
    .map(key => (key, sheet_at(key)))
    .sorted_by(((_, sheet)) => -Int(sheet?.number else 0))
}

fn sheet_at(key: Str) -> Sheet? { json.try_decode<Sheet>(try Storage.get(:local, key)) }

// This doesn't wait for anything, so not even a reload at the moment of dinner can lose the page.
pub fn keep(day: Day) {
  // A page that's there keeps its place and its picture.
  claim before Storage.set(_, key, _) { sheet_at(key) returned none }

  key = key_prefix + link.encode(day.diary())
  if sheet_at(key) is not none { return }
  newest = sheets().first()?.1?.number else 0
  sheet = Sheet {
    number: newest.checked_add(1) else newest,
    picture: thumbnail.jpeg(day.afternoon.painting.easel),
  }

  if not Storage.set(:local, key, json.encode(sheet)) {
    notice.show(
      "This afternoon couldn't be kept in the scrapbook. Its link will still work.",
      lasts: none,
    )
  }
}

pub action ask_to_remove(key: Text, title: Text) {
  skip if running

  is_sure = await dialog.confirm(
    "Remove {title}?",
    detail: "It stays out of the scrapbook, unless you play that afternoon through again.",
    accept: "Remove it",
    decline: "Keep it",
    is_destructive: true,
  )

  if is_sure {
    _ = Storage.set(:local, key, none)
    read_again()
  }
}
