// What the claims say of a message's bytes.
import ./digest { Digest, Entry }
import ./payload { End, Share }
import ./replica { Replica, Update }
import ./view { Name, View, all_follow, is_among }
import ./wire

// The bytes are a message that says only what's in the view, and skips none of its updates.
pub spec fn is_cut_from(bytes: [u8], sender: View) -> Bool {
  any message: wire.Message {
    wire.spells(bytes, message) and match message {
      :opening(digest) | :answer(digest) => digest.describes(sender)
      :updates(ends, shares) => (every end in ends { sender.knows_of(end) })
        and every share in shares { share.is_cut_from(sender) }
    }
  }
}

// The rule against gaps, for a message on its way. A digest isn't ahead of the source.
pub spec fn follows(bytes: [u8], name: Name, source: Replica) -> Bool {
  any message: wire.Message {
    wire.spells(bytes, message) and match message {
      :opening(digest) | :answer(digest) => every entry in [digest.sender] + digest.entries {
        entry.publisher != name or entry.position <= source.position()
      }
      :updates(_, shares) => all_follow(shares, name, source)
    }
  }
}

pub spec fn is_updates(bytes: [u8]) -> Bool {
  any message: wire.Message { wire.spells(bytes, message) and message is :updates(_, _) }
}

// The bytes are a message with some news, all of which the digest's sender has a use for.
pub spec fn advances(bytes: [u8], sender: View, peer: Digest) -> Bool {
  any message: wire.Message {
    wire.spells(bytes, message)
      and message is :updates(ends, shares)
      and ends.size + shares.size > 0
      and (every end in ends { is_owed(end, sender, peer) })
      and every share in shares {
        share.is_cut_from(sender)
          and (is_of_use(share, sender, peer)
            or (ends.size > 0 and is_warning(share, sender, peer)))
      }
  }
}

// The bytes have a share that takes the digest's sender further with a publisher that it asked
// about.
pub spec fn helps(bytes: [u8], sender: View, peer: Digest) -> Bool {
  any message: wire.Message {
    wire.spells(bytes, message)
      and message is :updates(_, shares)
      and any share in shares { is_of_use(share, sender, peer) }
  }
}

pub spec fn is_of_use(share: Share, sender: View, peer: Digest) -> Bool {
  is_wanted(share.publisher, sender, peer) and share.delta.advances(peer.position(share.publisher))
}

// It's the owner's own leaving, or else the latest known end of a run that the digest names.
pub spec fn is_owed(end: End, view: View, peer: Digest) -> Bool {
  view.knows_of(end)
    and (end.publisher == view.owner
      or is_over(peer.sender, end)
      or any entry in peer.entries { is_over(entry, end) })
}

// The bytes give this end. If it's neither node's own, they may be too full of other ends instead.
pub spec fn tells(bytes: [u8], end: End, sender: View, peer: Digest, budget: Int) -> Bool {
  any message: wire.Message {
    wire.spells(bytes, message)
      and message is :updates(ends, _)
      and is_told(end, ends, sender, peer, budget)
  }
}

pub spec fn tells_only(bytes: [u8], true_ends: [End]) -> Bool {
  any message: wire.Message {
    wire.spells(bytes, message)
      and if message is :updates(ends, _) {
        every end in ends { is_among(true_ends, end.publisher, end.generation) }
      } else {
        true
      }
  }
}

pub spec fn is_told(end: End, ends: [End], sender: View, peer: Digest, budget: Int) -> Bool {
  if ends.has(end) { return true }
  end.publisher != sender.owner
    and not is_over(peer.sender, end)
    and ends.sum(wire.end_size) + wire.end_size(end) > room_for_ends(sender, peer, budget)
}

pub spec fn room_for_ends(sender: View, peer: Digest, budget: Int) -> Int {
  room = budget - wire.empty_updates_size
  held = successor(sender, peer) else return room
  room - wire.empty_share_size(peer.sender.publisher, held.generation, 0, held.pulse.heartbeat)
}

// The later run that the view holds, if it knows that the run which made the digest has ended.
pub spec fn successor(view: View, peer: Digest) -> Replica? {
  name = peer.sender.publisher
  if view.has_ended(name, peer.sender.position.generation) { view.replicas.get(name) } else { none }
}

// If the bytes have any end, they also tell the digest's sender of its successor.
pub spec fn warns(bytes: [u8], sender: View, peer: Digest) -> Bool {
  any message: wire.Message {
    wire.spells(bytes, message)
      and if message is :updates(ends, shares) {
        is_warned(ends, shares, sender, peer)
      } else {
        true
      }
  }
}

spec fn is_warned(ends: [End], shares: [Share], sender: View, peer: Digest) -> Bool {
  ends.is_empty()
    or successor(sender, peer) is none
    or any share in shares { is_warning(share, sender, peer) }
}

pub spec fn is_warning(share: Share, sender: View, peer: Digest) -> Bool {
  successor(sender, peer) is some(held)
    and share.is_about(peer.sender.publisher, held.generation)
    and share.delta.updates.is_empty()
}

pub spec fn is_over(entry: Entry, end: End) -> Bool {
  entry.publisher == end.publisher and entry.position.generation <= end.generation
}

// The digest asks about this publisher, who isn't an owner that has left.
pub spec fn is_wanted(name: Name, view: View, peer: Digest) -> Bool {
  peer.covers(name) and (name != view.owner or not view.has_left)
}

// The digest asks about this publisher, and lists an earlier run than the view holds. Or it lists
// none, and the view knows that there was an earlier one, which ended.
pub spec fn has_missed_restart(peer: Digest, name: Name, view: View) -> Bool {
  is_wanted(name, view, peer)
    and view.replicas.get(name) is some(held)
    and if peer.position(name) is some(listed) {
      listed.generation < held.generation
    } else {
      view.ended.has(name)
    }
}

// The bytes tell of this run, or else have no facts and are too full of other news.
pub spec fn announces(bytes: [u8], name: Name, held: Replica, budget: Int) -> Bool {
  any message: wire.Message {
    wire.spells(bytes, message)
      and message is :updates(ends, shares)
      and is_announced(name, held, ends, shares, budget)
  }
}

pub spec fn is_announced(
  name: Name,
  held: Replica,
  ends: [End],
  shares: [Share],
  budget: Int,
) -> Bool {
  if any share in shares { share.is_about(name, held.generation) } { return true }
  size = wire.empty_share_size(name, held.generation, 0, held.pulse.heartbeat)
  (every share in shares { share.delta.updates.is_empty() })
    and ends.sum(wire.end_size) + wire.updates_size(shares) + size > budget
}

// The digest's sender is behind on a publisher that it covers, and that this budget can relay.
pub spec fn can_help(budget: Int, view: View, peer: Digest) -> Bool {
  any name, held in view.replicas {
    is_wanted(name, view, peer)
      and held.is_ahead_of(peer.position(name))
      and can_relay(budget, name, held.updates)
  }
}

// A node with this budget could pass on all that's in the view.
pub spec fn can_relay_view(budget: Int, view: View) -> Bool {
  every name, held in view.replicas { can_relay(budget, name, held.updates) }
}

// The same for a message.
pub spec fn can_relay_message(budget: Int, bytes: [u8]) -> Bool {
  any message: wire.Message {
    wire.spells(bytes, message)
      and if message is :updates(_, shares) {
        every share in shares { can_relay(budget, share.publisher, share.delta.updates) }
      } else {
        true
      }
  }
}

spec fn can_relay(budget: Int, publisher: Name, updates: [Update]) -> Bool {
  wire.budget_for_name(publisher) <= budget
    and every update in updates { wire.can_send(budget, publisher, update) }
}

// What holds of some ends and shares holds of the bytes that spell them.
pub proof fn updates_say(
  ends: List<End>,
  shares: List<Share>,
  sender: View,
  peer: Digest,
  budget: Int,
) {
  spec bytes = wire.message_bytes(:updates(ends, shares))

  require ends.size + shares.size > 0
  require every end in ends { is_owed(end, sender, peer) }
  require every share in shares {
    share.is_cut_from(sender)
      and (is_of_use(share, sender, peer) or (ends.size > 0 and is_warning(share, sender, peer)))
  }

  require is_warned(ends, shares, sender, peer)

  claim is_updates(bytes) and is_cut_from(bytes, sender) and advances(bytes, sender, peer)
  claim warns(bytes, sender, peer)
  claim if any share in shares { is_of_use(share, sender, peer) } { helps(bytes, sender, peer) }
  claim every end: End {
    if is_told(end, ends, sender, peer, budget) { tells(bytes, end, sender, peer, budget) }
  }

  claim every name, held in sender.replicas {
    if is_announced(name, held, ends, shares, budget) { announces(bytes, name, held, budget) }
  }

  prove wire.spells(bytes, :updates(ends, shares))
}

proof fn what_is_sent_can_be_relayed(bytes: [u8], sender: View, budget: Int) {
  about is_cut_from(bytes, sender), can_relay_message(budget, bytes)

  require is_cut_from(bytes, sender) and can_relay_view(budget, sender)

  claim can_relay_message(budget, bytes)
}

proof fn no_end_is_made_up(bytes: [u8], sender: View, true_ends: [End]) {
  about is_cut_from(bytes, sender), tells_only(bytes, true_ends)

  require is_cut_from(bytes, sender) and sender.knows_only(true_ends)

  claim tells_only(bytes, true_ends)
}

proof fn sending_leaves_no_gap(bytes: [u8], sender: View, name: Name, source: Replica) {
  about is_cut_from(bytes, sender), follows(bytes, name, source)

  require is_cut_from(bytes, sender) and sender.follows(name, source)

  claim follows(bytes, name, source)
}

proof fn publishing_or_restarting_leaves_no_gap(
  bytes: [u8],
  name: Name,
  before: Replica,
  after: Replica,
) {
  about follows(bytes, name, after), after.is_no_older_than(before)

  require after.is_no_older_than(before) and follows(bytes, name, before)

  claim follows(bytes, name, after)
}
