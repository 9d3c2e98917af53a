// The terms of the claims about a message's bytes, and then their lemmas.
import ./digest { Digest }
import ./needs
import ./payload { End, Share }
import ./replica { Replica }
import ./view { Name, View, all_follow, is_among }
import ./wire

// Any message.

// The bytes are a message of updates, and not a digest.
pub spec fn is_updates(bytes: [u8]) -> Bool {
  any message: wire.Message { wire.spells(bytes, message) and message is :updates(_, _) }
}

// The bytes are a message that says only what's in the view, and skips none of its updates.
pub spec fn is_cut_from(bytes: [u8], sender: View) -> Bool {
  any message: wire.Message {
    wire.spells(bytes, message) and match message {
      :opening(digest) | :answer(digest) => digest.describes(sender)
      :updates(ends, shares) => (every end in ends { sender.knows_of(end) })
        and every share in shares { share.is_cut_from(sender) }
    }
  }
}

// The rule against gaps, for a message on its way. A digest isn't ahead of the source.
pub spec fn follows(bytes: [u8], name: Name, source: Replica) -> Bool {
  any message: wire.Message {
    wire.spells(bytes, message) and match message {
      :opening(digest) | :answer(digest) => every entry in [digest.sender] + digest.entries {
        entry.publisher != name or entry.position <= source.position()
      }
      :updates(_, shares) => all_follow(shares, name, source)
    }
  }
}

// Each end in the bytes follows from one of these.
pub spec fn sends_only_true_ends(bytes: [u8], true_ends: [End]) -> Bool {
  any message: wire.Message {
    wire.spells(bytes, message)
      and if message is :updates(ends, _) {
        every end in ends { is_among(true_ends, end.publisher, end.generation) }
      } else {
        true
      }
  }
}

// A node with this budget could pass on each share in the bytes.
pub spec fn can_relay_message(budget: Int, bytes: [u8]) -> Bool {
  any message: wire.Message {
    wire.spells(bytes, message)
      and if message is :updates(_, shares) {
        every share in shares {
          needs.can_relay(budget, share.publisher, share.delta.updates)
        }
      } else {
        true
      }
  }
}

// A reply to a peer's digest.

// The bytes have at least one end or share, and the peer has a use for each.
pub spec fn sends_only_what_is_needed(bytes: [u8], sender: View, peer: Digest) -> Bool {
  any message: wire.Message {
    wire.spells(bytes, message)
      and message is :updates(ends, shares)
      and ends.size + shares.size > 0
      and (every end in ends { needs.is_owed(end, sender, peer) })
      and every share in shares {
        share.is_cut_from(sender)
          and (needs.is_of_use(share, sender, peer)
            or (ends.size > 0 and needs.announces_successor(share, sender, peer)))
      }
  }
}

// At least one share takes the peer further, whatever else the bytes have.
pub spec fn sends_a_useful_share(bytes: [u8], sender: View, peer: Digest) -> Bool {
  any message: wire.Message {
    wire.spells(bytes, message)
      and message is :updates(_, shares)
      and any share in shares { needs.is_of_use(share, sender, peer) }
  }
}

// This and the next two say of the bytes what their terms in needs.stet say of the lists.
pub spec fn sends_end_unless_full(
  bytes: [u8],
  end: End,
  sender: View,
  peer: Digest,
  budget: Int,
) -> Bool {
  any message: wire.Message {
    wire.spells(bytes, message)
      and message is :updates(ends, _)
      and needs.has_end_unless_full(end, ends, sender, peer, budget)
  }
}

pub spec fn sends_successor_with_ends(bytes: [u8], sender: View, peer: Digest) -> Bool {
  any message: wire.Message {
    wire.spells(bytes, message)
      and if message is :updates(ends, shares) {
        needs.has_successor_with_ends(ends, shares, sender, peer)
      } else {
        true
      }
  }
}

pub spec fn sends_restart_unless_full(bytes: [u8], name: Name, held: Replica, budget: Int) -> Bool {
  any message: wire.Message {
    wire.spells(bytes, message)
      and message is :updates(ends, shares)
      and needs.has_restart_unless_full(name, held, ends, shares, budget)
  }
}

// All the messages of updates that answer a digest.

pub spec fn meet_needs(replies: [List<u8>], sender: View, peer: Digest, budget: Int) -> Bool {
  // A departed member takes no room once no digest lists it, and a run is never told of its end
  // without being told of its successor.
  are_needed = every reply in replies {
    is_updates(reply)
      and sends_only_what_is_needed(reply, sender, peer)
      and sends_successor_with_ends(reply, sender, peer)
  }

  // The first has the ends that are due.
  has_ends = every end: End {
    if needs.is_owed(end, sender, peer) and wire.budget_for_name(end.publisher) <= budget {
      replies.size > 0 and sends_end_unless_full(replies[0], end, sender, peer, budget)
    }
  }

  // No fact holds back the news of a restart.
  has_restarts = every name, held in sender.replicas {
    if needs.has_missed_restart(peer, name, sender) {
      replies.size > 0 and sends_restart_unless_full(replies[0], name, held, budget)
    }
  }

  // No news crowds out the facts that the peer lacks, even if either node has left.
  has_facts = not needs.can_help(budget, sender, peer)
    or (replies.last() is some(last) and sends_a_useful_share(last, sender, peer))

  least = if sender.has_left { 1 } else { 0 }
  least <= replies.size <= 2 and are_needed and has_ends and has_restarts and has_facts
}

// Lemmas.

// What holds of some ends and shares holds of the bytes that spell them.
pub proof fn updates_say(
  ends: List<End>,
  shares: List<Share>,
  sender: View,
  peer: Digest,
  budget: Int,
) {
  spec bytes = wire.message_bytes(:updates(ends, shares))

  require ends.size + shares.size > 0
  require every end in ends { needs.is_owed(end, sender, peer) }
  require every share in shares {
    share.is_cut_from(sender)
      and (needs.is_of_use(share, sender, peer)
        or (ends.size > 0 and needs.announces_successor(share, sender, peer)))
  }

  require needs.has_successor_with_ends(ends, shares, sender, peer)

  claim is_updates(bytes)
    and is_cut_from(bytes, sender)
    and sends_only_what_is_needed(bytes, sender, peer)
  claim sends_successor_with_ends(bytes, sender, peer)
  claim if any share in shares { needs.is_of_use(share, sender, peer) } {
    sends_a_useful_share(bytes, sender, peer)
  }

  claim every end: End {
    if needs.has_end_unless_full(end, ends, sender, peer, budget) {
      sends_end_unless_full(bytes, end, sender, peer, budget)
    }
  }

  claim every name, held in sender.replicas {
    if needs.has_restart_unless_full(name, held, ends, shares, budget) {
      sends_restart_unless_full(bytes, name, held, budget)
    }
  }

  prove wire.spells(bytes, :updates(ends, shares))
}

proof fn what_is_sent_can_be_relayed(bytes: [u8], sender: View, budget: Int) {
  about is_cut_from(bytes, sender), can_relay_message(budget, bytes)

  require is_cut_from(bytes, sender) and needs.can_relay_view(budget, sender)

  claim can_relay_message(budget, bytes)
}

proof fn no_end_is_made_up(bytes: [u8], sender: View, true_ends: [End]) {
  about is_cut_from(bytes, sender), sends_only_true_ends(bytes, true_ends)

  require is_cut_from(bytes, sender) and sender.knows_only(true_ends)

  claim sends_only_true_ends(bytes, true_ends)
}

proof fn sending_leaves_no_gap(bytes: [u8], sender: View, name: Name, source: Replica) {
  about is_cut_from(bytes, sender), follows(bytes, name, source)

  require is_cut_from(bytes, sender) and sender.follows(name, source)

  claim follows(bytes, name, source)
}

proof fn publishing_or_restarting_leaves_no_gap(
  bytes: [u8],
  name: Name,
  before: Replica,
  after: Replica,
) {
  about follows(bytes, name, after), after.is_no_older_than(before)

  require after.is_no_older_than(before) and follows(bytes, name, before)

  claim follows(bytes, name, after)
}
