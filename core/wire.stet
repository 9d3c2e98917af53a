// The bytes of a message, and the exact size of each part, so that one can be filled to its budget.
//
//     message = 4 digest | 5 digest | 6 end* 0 share* 0
//     digest  = is_partial sender entry* 0
//     sender  = entry
//     entry   = name generation version heartbeat
//     end     = name generation
//     share   = name generation after heartbeat update* 0
//     update  = version key (0 | 1 value)
//
// A number is a LEB128 varint, and a text is its size and then its UTF-8. No name is empty and no
// update has version 0, so a 0 can end each list. Unlike a count, that always takes one byte.
import cursor { Cursor }
import leb128
import ./digest { Digest, Entry }
import ./payload { End, Share }
import ./pulse { Heartbeat }
import ./replica { Delta, Generation, Position, Update, Version }
import ./view { Name }

part layout

// An exchange starts with an `opening`, which asks for updates and for the peer's own digest. That
// comes back as an `answer`, which asks only for updates.
pub type Message = opening(Digest) | answer(Digest) | updates(List<End>, List<Share>)

// The format without heartbeats used 1 to 3, and mustn't be misread as this one.
const opening_tag: u8 = 4
const answer_tag: u8 = 5
const updates_tag: u8 = 6
const end_of_list: u8 = 0

// A digest's tag, its flag and the end of its list.
const digest_frame_size = 3

// The size of a message with no ends and no shares.
pub const empty_updates_size = 3

const max_number_size = 9

// The least budget with which a node can list a name. A partial digest needs room for two entries
// besides its sender's, or it could never cover the unknown names between them.
pub fn budget_for_name(name: Name) -> Int {
  digest_frame_size + 3 * (text_size(name) + 3 * max_number_size)
}

// The least budget with which a fact, or its deletion, can be sent at any generation and version.
pub fn budget_for_fact(publisher: Name, key: Str, value: Str) -> Int {
  largest = Int.max_value()
  header_size = empty_share_size(publisher, generation: largest, after: largest, heartbeat: largest)
  empty_updates_size + header_size + update_size(Update { version: largest, key, value })
}

// Whether a message with this budget has room for the update, however large its numbers are.
pub spec fn can_send(budget: Int, publisher: Name, update: Update) -> Bool {
  largest = Int.max_value()
  header_size = empty_share_size(publisher, generation: largest, after: largest, heartbeat: largest)
  empty_updates_size + header_size + update_size(Update { ..update, version: largest }) <= budget
}

pub spec fn message_size(message: Message) -> Int {
  match message {
    :opening(digest) | :answer(digest) => digest_size(digest)
    :updates(ends, shares) => ends.sum(end_size) + updates_size(shares)
  }
}

pub spec fn digest_size(digest: Digest) -> Int {
  empty_digest_size(digest.sender) + digest.entries.sum(entry_size)
}

pub spec fn updates_size(shares: [Share]) -> Int { empty_updates_size + shares.sum(share_size) }

pub spec fn share_size(share: Share) -> Int {
  delta = share.delta
  empty_share_size(share.publisher, delta.generation, delta.after, share.heartbeat)
    + delta.updates.sum(update_size)
}

pub fn empty_digest_size(sender: Entry) -> Int { digest_frame_size + entry_size(sender) }

pub fn entry_size(entry: Entry) -> Int {
  text_size(entry.publisher)
    + number_size(entry.position.generation)
    + number_size(entry.position.version)
    + number_size(entry.heartbeat)
}

pub fn end_size(end: End) -> Int { text_size(end.publisher) + number_size(end.generation) }

pub fn empty_share_size(
  publisher: Name,
  generation: Generation,
  after: Version,
  heartbeat: Heartbeat,
) -> Int {
  text_size(publisher) + number_size(generation) + number_size(after) + number_size(heartbeat) + 1
}

pub fn update_size(update: Update) -> Int {
  value_size = if update.value is some(value) { text_size(value) } else { 0 }
  number_size(update.version) + text_size(update.key) + 1 + value_size
}

fn text_size(text: Str) -> Int { number_size(text.size) + text.size }

// Each byte holds seven bits.
table number_size(number: Int) -> Int {
  ..=0x7f                => 1
  ..=0x3fff              => 2
  ..=0x1f_ffff           => 3
  ..=0xfff_ffff          => 4
  ..=0x7_ffff_ffff       => 5
  ..=0x3ff_ffff_ffff     => 6
  ..=0x1_ffff_ffff_ffff  => 7
  ..=0xff_ffff_ffff_ffff => 8
  else                   => max_number_size
}

pub fn encode(message: Message) -> List<u8> {
  claim result == message_bytes(message)
  claim result.size == message_size(message)

  var out = List<u8>()
  match message {
    :opening(digest) => put_digest(edit out, opening_tag, digest)
    :answer(digest) => put_digest(edit out, answer_tag, digest)
    :updates(ends, shares) => {
      out.push(updates_tag)
      put_ends(edit out, ends)
      put_shares(edit out, shares)
    }
  }

  out
}

fn put_digest(edit out: List<u8>, tag: u8, digest: Digest) {
  claim out == old out + [tag] + digest_bytes(digest)
  claim out.size == old out.size + digest_size(digest)

  out.push(tag)
  put_flag(edit out, digest.is_partial)
  put_entry(edit out, digest.sender)
  for entry in digest.entries { put_entry(edit out, entry) }
  out.push(end_of_list)
}

fn put_entry(edit out: List<u8>, entry: Entry) {
  claim out == old out + entry_bytes(entry)
  claim out.size == old out.size + entry_size(entry)

  put_text(edit out, entry.publisher)
  put_number(edit out, entry.position.generation)
  put_number(edit out, entry.position.version)
  put_number(edit out, entry.heartbeat)
}

fn put_ends(edit out: List<u8>, ends: [End]) {
  claim out == old out + ends_bytes(ends)
  claim out.size == old out.size + ends.sum(end_size) + 1

  for end in ends { put_end(edit out, end) }
  out.push(end_of_list)
}

fn put_end(edit out: List<u8>, end: End) {
  claim out == old out + end_bytes(end)
  claim out.size == old out.size + end_size(end)

  put_text(edit out, end.publisher)
  put_number(edit out, end.generation)
}

fn put_shares(edit out: List<u8>, shares: [Share]) {
  claim out == old out + shares_bytes(shares)
  claim out.size == old out.size + shares.sum(share_size) + 1

  for share in shares { put_share(edit out, share) }
  out.push(end_of_list)
}

fn put_share(edit out: List<u8>, share: Share) {
  claim out == old out + share_bytes(share)
  claim out.size == old out.size + share_size(share)

  put_text(edit out, share.publisher)
  put_number(edit out, share.delta.generation)
  put_number(edit out, share.delta.after)
  put_number(edit out, share.heartbeat)
  for update in share.delta.updates { put_update(edit out, update) }
  out.push(end_of_list)
}

fn put_update(edit out: List<u8>, update: Update) {
  claim out == old out + update_bytes(update)
  claim out.size == old out.size + update_size(update)

  put_number(edit out, update.version)
  put_text(edit out, update.key)
  put_flag(edit out, update.value is not none)
  if update.value is some(value) { put_text(edit out, value) }
}

fn put_text(edit out: List<u8>, text: Str) {
  claim out == old out + text_bytes(text)
  claim out.size == old out.size + text_size(text)

  put_number(edit out, text.size)
  out.extend(text)
}

fn put_number(edit out: List<u8>, number: Int) {
  require number >= 0
  claim out == old out + leb128.encoding(number)
  claim out.size == old out.size + number_size(number)

  leb128.put(edit out, u64(number))
}

fn put_flag(edit out: List<u8>, flag: Bool) {
  out.push(if flag { 1 } else { 0 })
}

type Malformed {}

// Returns none unless the bytes are exactly one message.
pub fn decode(bytes: [u8]) -> Message? {
  claim every sent: Message {
    if spells(bytes, sent) { result == sent }
  }

  var input = cursor.new(bytes)
  message = read_message(edit input) catch _ { return none }
  if input.is_at_end() { message } else { none }
}

fn read_message(edit input: Cursor) -> Message {
  claim every message: Message {
    if message.is_well_formed() and (old input.rest).starts_with(message_bytes(message)) {
      succeeds and result == message and old input.rest == message_bytes(message) + input.rest
    }
  }

  match input.u8() {
    wire.opening_tag => :opening(read_digest(edit input))
    wire.answer_tag => :answer(read_digest(edit input))
    wire.updates_tag => {
      ends = read_ends(edit input)
      :updates(ends, read_shares(edit input))
    }
    else => fail Malformed {}
  }
}

fn read_digest(edit input: Cursor) -> Digest {
  claim every digest: Digest {
    if (old input.rest).starts_with(digest_bytes(digest)) {
      succeeds and result == digest and old input.rest == digest_bytes(digest) + input.rest
    }
  }

  is_partial = read_flag(edit input)
  sender = read_entry(edit input)
  Digest { sender, entries: read_entries(edit input), is_partial }
}

fn read_entry(edit input: Cursor) -> Entry {
  claim every entry: Entry {
    if (old input.rest).starts_with(entry_bytes(entry)) {
      succeeds and result == entry and old input.rest == entry_bytes(entry) + input.rest
    }
  }

  publisher = read_name(edit input)
  generation = read_number(edit input)
  position = Position { generation, version: read_number(edit input) }
  Entry { publisher, position, heartbeat: read_number(edit input) }
}

fn read_end(edit input: Cursor) -> End {
  claim every end: End {
    if (old input.rest).starts_with(end_bytes(end)) {
      succeeds and result == end and old input.rest == end_bytes(end) + input.rest
    }
  }

  publisher = read_name(edit input)
  End { publisher, generation: read_number(edit input) }
}

fn read_share(edit input: Cursor) -> Share {
  claim if succeeds { input.remaining() < old input.remaining() }
  claim every share: Share {
    if share.delta.is_well_formed() and (old input.rest).starts_with(share_bytes(share)) {
      succeeds and result == share and old input.rest == share_bytes(share) + input.rest
    }
  }

  publisher = read_name(edit input)
  generation = read_number(edit input)
  after = read_number(edit input)
  heartbeat = read_number(edit input)
  updates = read_updates(edit input)

  // An update that came after a later one would be taken for a repeat, and leave a gap.
  var previous = after
  for update in updates {
    if update.version <= previous { fail Malformed {} }
    previous = update.version
  }

  Share { publisher, delta: Delta { generation, after, updates }, heartbeat }
}

fn read_update(edit input: Cursor) -> Update {
  claim every update: Update {
    if (old input.rest).starts_with(update_bytes(update)) {
      succeeds and result == update and old input.rest == update_bytes(update) + input.rest
    }
  }

  version = read_number(edit input)
  key = read_text(edit input)
  Update { version, key, value: if read_flag(edit input) { read_text(edit input) } else { none } }
}

fn read_entries(edit input: Cursor) -> List<Entry> {
  claim every entries: List<Entry> {
    if (old input.rest).starts_with(entries_bytes(entries)) {
      succeeds and result == entries and old input.rest == entries_bytes(entries) + input.rest
    }
  }

  var found = List<Entry>()
  while input.rest.first() != end_of_list {
    decreases input.remaining()
    invariant every entries: List<Entry> {
      if (old input.rest).starts_with(entries_bytes(entries)) {
        found.is_prefix_of(entries) and old input.rest == found.flat_map(entry_bytes) + input.rest
      }
    }

    prove every entries: List<Entry> {
      if (old input.rest).starts_with(entries_bytes(entries)) {
        found.size < entries.size and input.rest.starts_with(entry_bytes(entries[found.size]))
      }
    }

    found.push(read_entry(edit input))
  }

  _ = input.u8()
  found
}

fn read_ends(edit input: Cursor) -> List<End> {
  claim every ends: List<End> {
    if (old input.rest).starts_with(ends_bytes(ends)) {
      succeeds and result == ends and old input.rest == ends_bytes(ends) + input.rest
    }
  }

  var found = List<End>()
  while input.rest.first() != end_of_list {
    decreases input.remaining()
    invariant every ends: List<End> {
      if (old input.rest).starts_with(ends_bytes(ends)) {
        found.is_prefix_of(ends) and old input.rest == found.flat_map(end_bytes) + input.rest
      }
    }

    prove every ends: List<End> {
      if (old input.rest).starts_with(ends_bytes(ends)) {
        found.size < ends.size and input.rest.starts_with(end_bytes(ends[found.size]))
      }
    }

    found.push(read_end(edit input))
  }

  _ = input.u8()
  found
}

fn read_shares(edit input: Cursor) -> List<Share> {
  claim every shares: List<Share> {
    if are_well_formed(shares) and (old input.rest).starts_with(shares_bytes(shares)) {
      succeeds and result == shares and old input.rest == shares_bytes(shares) + input.rest
    }
  }

  var found = List<Share>()
  while input.rest.first() != end_of_list {
    decreases input.remaining()
    invariant every shares: List<Share> {
      if are_well_formed(shares) and (old input.rest).starts_with(shares_bytes(shares)) {
        found.is_prefix_of(shares) and old input.rest == found.flat_map(share_bytes) + input.rest
      }
    }

    prove every shares: List<Share> {
      if are_well_formed(shares) and (old input.rest).starts_with(shares_bytes(shares)) {
        found.size < shares.size and input.rest.starts_with(share_bytes(shares[found.size]))
      }
    }

    found.push(read_share(edit input))
  }

  _ = input.u8()
  found
}

fn read_updates(edit input: Cursor) -> List<Update> {
  claim input.remaining() <= old input.remaining()
  claim every updates: List<Update> {
    if are_numbered(updates) and (old input.rest).starts_with(updates_bytes(updates)) {
      succeeds and result == updates and old input.rest == updates_bytes(updates) + input.rest
    }
  }

  var found = List<Update>()
  while input.rest.first() != end_of_list {
    decreases input.remaining()
    invariant every updates: List<Update> {
      if are_numbered(updates) and (old input.rest).starts_with(updates_bytes(updates)) {
        found.is_prefix_of(updates) and old input.rest == found.flat_map(update_bytes) + input.rest
      }
    }

    prove every updates: List<Update> {
      if are_numbered(updates) and (old input.rest).starts_with(updates_bytes(updates)) {
        found.size < updates.size and input.rest.starts_with(update_bytes(updates[found.size]))
      }
    }

    found.push(read_update(edit input))
  }

  _ = input.u8()
  found
}

fn read_name(edit input: Cursor) -> Name {
  claim every name: Name {
    if (old input.rest).starts_with(text_bytes(name)) {
      succeeds and result == name and old input.rest == text_bytes(name) + input.rest
    }
  }

  Name.of(read_text(edit input)) else fail Malformed {}
}

fn read_text(edit input: Cursor) -> Text {
  claim every text: Text {
    if (old input.rest).starts_with(text_bytes(text)) {
      succeeds and result == text and old input.rest == text_bytes(text) + input.rest
    }
  }

  input.length_prefixed().utf8() else fail Malformed {}
}

fn read_number(edit input: Cursor) -> Int {
  claim every number: Int {
    if number >= 0 and (old input.rest).starts_with(leb128.encoding(number)) {
      succeeds and result == number and old input.rest == leb128.encoding(number) + input.rest
    }
  }

  Int.of(input.varint()) else fail Malformed {}
}

fn read_flag(edit input: Cursor) -> Bool {
  match input.u8() {
    0 => false
    1 => true
    else => fail Malformed {}
  }
}
