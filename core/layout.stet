// The bytes of each part of a message, for the proof that it reads back. A part's writer claims to
// append these. Its reader claims that if they come next, it returns that part and moves past them.
part of wire

pub spec fn message_bytes(message: Message) -> List<u8> {
  match message {
    :opening(digest) => [opening_tag] + digest_bytes(digest)
    :answer(digest) => [answer_tag] + digest_bytes(digest)
    :updates(ends, shares) => [updates_tag] + ends_bytes(ends) + shares_bytes(shares)
  }
}

spec fn digest_bytes(digest: Digest) -> List<u8> {
  flag_bytes(digest.is_partial) + entry_bytes(digest.sender) + entries_bytes(digest.entries)
}

spec fn entries_bytes(entries: [Entry]) -> List<u8> {
  entries.flat_map(entry_bytes) + [end_of_list]
}

spec fn entry_bytes(entry: Entry) -> List<u8> {
  claim result.size > 0 and result[0] != end_of_list

  text_bytes(entry.publisher)
    + leb128.encoding(entry.position.generation)
    + leb128.encoding(entry.position.version)
    + leb128.encoding(entry.heartbeat)
}

spec fn ends_bytes(ends: [End]) -> List<u8> { ends.flat_map(end_bytes) + [end_of_list] }

spec fn end_bytes(end: End) -> List<u8> {
  claim result.size > 0 and result[0] != end_of_list

  text_bytes(end.publisher) + leb128.encoding(end.generation)
}

spec fn shares_bytes(shares: [Share]) -> List<u8> { shares.flat_map(share_bytes) + [end_of_list] }

spec fn share_bytes(share: Share) -> List<u8> {
  claim result.size > 0 and result[0] != end_of_list

  text_bytes(share.publisher)
    + leb128.encoding(share.delta.generation)
    + leb128.encoding(share.delta.after)
    + leb128.encoding(share.heartbeat)
    + updates_bytes(share.delta.updates)
}

spec fn updates_bytes(updates: [Update]) -> List<u8> {
  updates.flat_map(update_bytes) + [end_of_list]
}

spec fn update_bytes(update: Update) -> List<u8> {
  claim result.size > 0 and (result[0] != end_of_list) == (update.version > 0)

  leb128.encoding(update.version)
    + text_bytes(update.key)
    + flag_bytes(update.value is not none)
    + if update.value is some(value) { text_bytes(value) } else { [] }
}

spec fn text_bytes(text: Str) -> List<u8> { leb128.encoding(text.size) + text.bytes }

spec fn flag_bytes(flag: Bool) -> List<u8> {
  if flag { [1] } else { [0] }
}

// The bytes are just what `encode` writes for the message, and so `decode` returns it.
pub spec fn spells(bytes: [u8], message: Message) -> Bool {
  message.is_well_formed() and bytes == message_bytes(message)
}

// The reader refuses any other message.
pub spec fn Message.is_well_formed(self) -> Bool {
  if self is :updates(_, shares) { are_well_formed(shares) } else { true }
}

spec fn are_well_formed(shares: [Share]) -> Bool {
  every share in shares { share.delta.is_well_formed() }
}

spec fn are_numbered(updates: [Update]) -> Bool {
  every update in updates { update.version > 0 }
}

pub proof fn a_message_reads_back(message: Message) {
  require message.is_well_formed()
  claim decode(encode(message)) == message
}
