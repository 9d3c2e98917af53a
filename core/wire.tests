fn sample_digest() -> Digest {
  sender = Entry { publisher: "s", position: Position { generation: 2, version: 3 }, heartbeat: 4 }
  entry = Entry { publisher: "a", position: Position { generation: 300, version: 7 }, heartbeat: 8 }
  Digest { sender, entries: [entry], is_partial: true }
}

fn sample_updates(after: Version = 1, first: Version = 2, second: Version = 5) -> Message {
  updates = [
    Update { version: first, key: "k", value: "v" },
    Update { version: second, key: "", value: none },
  ]
  share = Share { publisher: "a", delta: Delta { generation: 9, after, updates }, heartbeat: 8 }
  :updates([End { publisher: "e", generation: 3 }], [share])
}

// Nodes that run different releases have to agree on these.
test "the bytes of each kind of message" {
  expect encode(:opening(sample_digest())) == [4, 1, 1, 's', 2, 3, 4, 1, 'a', 0xac, 2, 7, 8, 0]
  expect encode(:answer(sample_digest())) == [5, 1, 1, 's', 2, 3, 4, 1, 'a', 0xac, 2, 7, 8, 0]
  expect encode(sample_updates())
    == [6, 1, 'e', 3, 0, 1, 'a', 9, 1, 8, 2, 1, 'k', 1, 1, 'v', 5, 0, 0, 0, 0]
}

test "a digest reads back" (digest: Digest) {
  expect decode(encode(:opening(digest))) == :opening(digest)
  expect decode(encode(:answer(digest))) == :answer(digest)
}

test "ends and shares read back" (ends: List<End>, generated: List<Share>) {
  var shares = copy generated
  for edit share in shares {
    after = share.delta.after
    share.delta.updates.retain(update => update.version > after)
    share.delta.updates.sort_by(update => update.version)
    share.delta.updates.dedup_by(update => update.version)
  }

  expect decode(encode(:updates(ends, shares))) == :updates(ends, shares)
}

test "a number's size is right on both sides of each power of two" {
  number = (1 << each(0..63)) - each(0, 1)
  var out = List<u8>()
  put_number(edit out, number)
  expect number_size(number) == out.size
}

test "a message that's cut short or runs on is refused" {
  bytes = encode(each(Message.opening(sample_digest()), sample_updates()))
  for size in 0..bytes.size { expect decode(bytes[..size]) is none }
  expect decode(bytes + [0]) is none
}

test "updates whose versions don't rise are refused" {
  expect decode(encode(sample_updates(first: 5, second: each(2, 5)))) is none
  expect decode(encode(sample_updates(after: 2, first: 2))) is none
}

test "a bad tag, flag, name or number is refused" {
  expect decode([4, 0, 1, 'a', 0, 0, 0, 0]) is not none
  expect decode([7, 0, 1, 'a', 0, 0, 0, 0]) is none
  expect decode([4, 2, 1, 'a', 0, 0, 0, 0]) is none
  expect decode([4, 0, 1, 0xff, 0, 0, 0, 0]) is none
  expect decode([4, 0, 0x80, 0, 0, 0, 0, 0]) is none  // An empty name, whose size is padded.

  var too_large: List<u8> = [4, 0, 1, 'a', 0, 0]
  leb128.put(edit too_large, 1 << 63)
  expect decode(too_large + [0]) is none
}

test "the format from before heartbeats is refused" {
  expect decode([each(1, 2), 1, 1, 'a', 0xac, 2, 7, 0]) is none
  expect decode([3, 1, 'a', 9, 1, 2, 1, 'k', 1, 1, 'v', 5, 0, 0, 0, 0]) is none
}
