const sample = Diary {
  seed: 2,
  entries: [
    Entry { ticks: 2400, deed: :drop(Spot { x: 90_000, y: 51_000 }) },
    Entry { ticks: 2400, deed: :lift(Spot { x: 90_000, y: 51_000 }) },
    Entry { ticks: 2401, deed: :clear },
    Entry { ticks: 3000, deed: :cheer(52) },
  ],
}

// This was worked out with Python's base64 and zlib.
expect encode(sample) == "AgTgEgCQvwW4jgPgEgGQvwW4jgPhEgK4FwM045838cef"

test "any diary comes back from its link" (diary: Diary) {
  expect request("{diary.seed}", true, encode(diary)) == :replay(diary)
}

test "a link that's cut short anywhere, or has any one character changed, is damaged" {
  code = encode(sample)
  at = each(0..code.size)
  expect request("2", true, code.first_bytes(at)) == :damaged(2)
  for wrong in u8(' ')..='~' {
    var changed = copy code.bytes.list()
    changed[at] = wrong
    expect (request("2", true, changed.utf8_lossy()) == :damaged(2)) == (wrong != code[at])
  }
}

test "a link whose seed is wrong is damaged, and an address that isn't a link never is" {
  expect request("3", true, encode(sample)) == :damaged(3)
  for seed in [some("two"), "", "-1", "4294967296", none] {
    expect request(seed, true, encode(Diary { seed: 0 })) == :damaged(0)
    expect request(seed, false, "") == :plain(0)
  }

  expect request("4294967295", false, "") == :plain(4_294_967_295)
}

fn by_hand(bytes: [u8]) -> Text {
  body = codec.base64_url(bytes)
  body + checksum(body)
}

test "a right checksum doesn't excuse a rider, a deed or a count that can't be" {
  expect decode(by_hand([2, 1, 0, 3, 239])) is not none
  wrong: List<List<u8>> = [[2, 1, 0, 3, 240], [2, 1, 0, 4], [2, 0, 0, 2], [2, 255, 255, 255, 127]]
  for bytes in wrong { expect decode(by_hand(bytes)) is none }
}

test "no bytes make the reader panic" (bytes: List<u8>) { _ = decode(by_hand(bytes)) }

test "the longest link to 200 cones and cheers is well under 4,000 characters" {
  entry = Entry { ticks: 270 * 30, deed: :drop(Spot { x: 143_999, y: 89_999 }) }
  diary = Diary { seed: 4_294_967_295, entries: List.filled(200, entry) }
  expect replay_address(diary.seed, encode(diary)).size < 2500
}
