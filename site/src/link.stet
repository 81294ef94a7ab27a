// A diary as a *code*: text that can go in an address. That's its bytes in base64, and then a
// checksum of those characters in hex. Links are out in the world, so this format has to last.
import codec { base64_url_safe }
import crc
import cursor { Cursor }
import leb128
import ./diary { Deed, Diary, Entry }
import ./rules/ground { Spot }
import ./rules/seating { RiderId }

const checksum_size = 8

type Damaged {}

// What an address asks for. A damaged link has the seed to start in its place.
pub type Request = plain(u32) | replay(Diary) | damaged(u32)

pub fn plain_address(seed: u32) -> Text { "/?seed={seed}" }

// The code goes in the fragment, which no server sees or limits. The word before it shows that this
// was a link, even if all of the fragment is cut off.
pub fn replay_address(seed: u32, code: Str) -> Text { "/?replay&seed={seed}#{code}" }

pub fn request(seed_text: Str?, says_replay: Bool, fragment: Str) -> Request {
  seed = u32.of(seed_text?.to_int() else -1)
  if not says_replay and fragment.is_empty() { return :plain(seed else 0) }
  if decode(fragment) is some(diary) and diary.seed == seed { return :replay(diary) }
  :damaged(seed else 0)
}

pub fn encode(diary: Diary) -> Text {
  var out = List<u8>()
  put_diary(edit out, diary)
  body = codec.base64_with(out, base64_url_safe)
  body + checksum(body)
}

pub fn decode(code: [u8]) -> Diary? {
  if not is_intact(code) { return none }
  bytes = try codec.from_base64_exact(code[..code.size - checksum_size], base64_url_safe)
  var input = cursor.new(bytes)
  diary = read_diary(edit input) catch _ { return none }
  if input.is_at_end() { diary } else { none }
}

pub proof fn reads_back(diary: Diary) { claim decode(encode(diary)) == diary }

pub proof fn shows_damage(diary: Diary, at: Int, wrong: u8) {
  require 0 <= at < encode(diary).size, wrong != encode(diary)[at]
  claim decode(encode(diary).bytes.with_item_at(at, wrong)) is none

  // A change in the checksum is plain, and CRC-32 shows any one changed byte before it.
  spec code = encode(diary).bytes
  spec end = code.size - checksum_size
  spec changed = code.with_item_at(at, wrong)
  if at < end {
    prove changed[..end] == code[..end].with_item_at(at, wrong) and changed[end..] == code[end..]
    crc.crc32_shows_change(0, code[..end], at, wrong)
  }
}

fn is_intact(code: [u8]) -> Bool {
  end = code.size - checksum_size
  end >= 0 and code[end..] == checksum(code[..end]).bytes
}

fn checksum(body: [u8]) -> Text { codec.hex(crc.crc32(0, body).be_bytes()) }

// Each part of the format has a spec function that gives its bytes. Its writer appends those, and
// if they come next, its reader returns the same value and moves past them.

spec fn diary_bytes(diary: Diary) -> List<u8> {
  leb128.encoding(diary.seed)
    + leb128.encoding(diary.entries.size)
    + diary.entries.flat_map(entry_bytes)
}

fn put_diary(edit out: List<u8>, diary: Diary) {
  claim out == old out + diary_bytes(diary)

  leb128.put(edit out, diary.seed)
  leb128.put(edit out, u64(diary.entries.size))
  spec head = out
  for k, entry in diary.entries {
    invariant out == head + diary.entries[..k].flat_map(entry_bytes)

    put_entry(edit out, entry)
  }
}

fn read_diary(edit input: Cursor) -> Diary {
  claim every diary: Diary {
    if (old input.rest).starts_with(diary_bytes(diary)) {
      succeeds and result == diary and old input.rest == diary_bytes(diary) + input.rest
    }
  }

  seed = u32.of(input.varint_size()) else fail Damaged {}
  count = input.varint_size()
  var entries = List<Entry>()
  for k in 0..count {
    invariant every diary: Diary {
      if (old input.rest).starts_with(diary_bytes(diary)) {
        (seed, count) == (diary.seed, diary.entries.size)
          and entries == diary.entries[..k]
          and old input.rest
            == leb128.encoding(seed)
              + leb128.encoding(count)
              + diary.entries[..k].flat_map(entry_bytes)
              + input.rest
      }
    }

    entries.push(read_entry(edit input))
  }

  Diary { seed, entries }
}

spec fn entry_bytes(entry: Entry) -> List<u8> {
  leb128.encoding(entry.ticks) + match entry.deed {
    :drop(spot) => [0] + spot_bytes(spot)
    :lift(spot) => [1] + spot_bytes(spot)
    :clear => [2]
    :cheer(rider) => [3, u8(rider)]
  }
}

fn put_entry(edit out: List<u8>, entry: Entry) {
  claim out == old out + entry_bytes(entry)

  leb128.put(edit out, u64(entry.ticks))
  match entry.deed {
    :drop(spot) => {
      out.push(0)
      put_spot(edit out, spot)
    }
    :lift(spot) => {
      out.push(1)
      put_spot(edit out, spot)
    }
    :clear => out.push(2)
    :cheer(rider) => out.extend([3, u8(rider)])
  }
}

fn read_entry(edit input: Cursor) -> Entry {
  claim every entry: Entry {
    if (old input.rest).starts_with(entry_bytes(entry)) {
      succeeds and result == entry and old input.rest == entry_bytes(entry) + input.rest
    }
  }

  ticks = input.varint_size()
  deed: Deed = match input.u8() {
    0 => :drop(read_spot(edit input))
    1 => :lift(read_spot(edit input))
    2 => :clear
    3 => :cheer(RiderId.of(input.u8()) else fail Damaged {})
    else => fail Damaged {}
  }

  Entry { ticks, deed }
}

spec fn spot_bytes(spot: Spot) -> List<u8> {
  leb128.encoding(u32.wrap(spot.x)) + leb128.encoding(u32.wrap(spot.y))
}

fn put_spot(edit out: List<u8>, spot: Spot) {
  claim out == old out + spot_bytes(spot)

  leb128.put(edit out, u32.wrap(spot.x))
  leb128.put(edit out, u32.wrap(spot.y))
}

fn read_spot(edit input: Cursor) -> Spot {
  claim every spot: Spot {
    if (old input.rest).starts_with(spot_bytes(spot)) {
      succeeds and result == spot and old input.rest == spot_bytes(spot) + input.rest
    }
  }

  x = u32.of(input.varint_size()) else fail Damaged {}
  y = u32.of(input.varint_size()) else fail Damaged {}
  Spot { x: i32.wrap(x), y: i32.wrap(y) }
}
