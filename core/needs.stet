// The terms of the claims about what a peer needs from a view, going by its digest, and whether a
// message's ends and shares meet that need. traffic.stet has the terms about a message's bytes.
import ./digest { Digest, Entry }
import ./payload { End, Share }
import ./replica { Replica, Update }
import ./view { Name, View }
import ./wire

// Facts.

// The digest asks about this publisher, who isn't an owner that has left.
pub spec fn is_wanted(name: Name, view: View, peer: Digest) -> Bool {
  peer.covers(name) and (name != view.owner or not view.has_left)
}

// The share takes the peer further with a publisher that it asked about.
pub spec fn is_of_use(share: Share, sender: View, peer: Digest) -> Bool {
  is_wanted(share.publisher, sender, peer) and share.delta.advances(peer.position(share.publisher))
}

// The digest's sender is behind on a publisher that it covers, and that this budget can relay.
pub spec fn can_help(budget: Int, view: View, peer: Digest) -> Bool {
  any name, held in view.replicas {
    is_wanted(name, view, peer)
      and held.is_ahead_of(peer.position(name))
      and can_relay(budget, name, held.updates)
  }
}

// A node with this budget can list the publisher, and send each update by itself.
pub spec fn can_relay(budget: Int, publisher: Name, updates: [Update]) -> Bool {
  wire.budget_for_name(publisher) <= budget
    and every update in updates { wire.can_send(budget, publisher, update) }
}

// A node with this budget could pass on all that's in the view.
pub spec fn can_relay_view(budget: Int, view: View) -> Bool {
  every name, held in view.replicas { can_relay(budget, name, held.updates) }
}

// Ends.

// It's the owner's own leaving, or else the latest known end of a run that the digest names.
pub spec fn is_owed(end: End, view: View, peer: Digest) -> Bool {
  view.knows_of(end)
    and (end.publisher == view.owner
      or is_over(peer.sender, end)
      or any entry in peer.entries { is_over(entry, end) })
}

// The end is of the entry's run, or of a later one.
pub spec fn is_over(entry: Entry, end: End) -> Bool {
  entry.publisher == end.publisher and entry.position.generation <= end.generation
}

// The ends include this one. If it's neither node's own, they may leave no room for it instead.
pub spec fn has_end_unless_full(
  end: End,
  ends: [End],
  sender: View,
  peer: Digest,
  budget: Int,
) -> Bool {
  if ends.has(end) { return true }
  end.publisher != sender.owner
    and not is_over(peer.sender, end)
    and ends.sum(wire.end_size) + wire.end_size(end) > room_for_ends(sender, peer, budget)
}

// The bytes that a message has for ends, once it has announced any successor.
pub spec fn room_for_ends(sender: View, peer: Digest, budget: Int) -> Int {
  room = budget - wire.empty_updates_size
  held = successor(sender, peer) else return room
  room
    - wire.empty_share_size(peer.sender.publisher, held.generation, after: 0, held.pulse.heartbeat)
}

// The successor of a peer whose own run has ended.

// The later run that the view holds, if it knows that the run which made the digest has ended.
pub spec fn successor(view: View, peer: Digest) -> Replica? {
  name = peer.sender.publisher
  if view.has_ended(name, peer.sender.position.generation) { view.replicas.get(name) } else { none }
}

// The share tells of the peer's successor, and has no facts.
pub spec fn announces_successor(share: Share, sender: View, peer: Digest) -> Bool {
  successor(sender, peer) is some(held)
    and share.is_about(peer.sender.publisher, held.generation)
    and share.delta.updates.is_empty()
}

// If there's any end, a share also tells the peer of its successor, if it has one.
pub spec fn has_successor_with_ends(
  ends: [End],
  shares: [Share],
  sender: View,
  peer: Digest,
) -> Bool {
  ends.is_empty()
    or successor(sender, peer) is none
    or any share in shares { announces_successor(share, sender, peer) }
}

// Restarts.

// The digest asks about this publisher, and lists an earlier run than the view holds. Or it lists
// none, and the view knows that there was an earlier one, which ended.
pub spec fn has_missed_restart(peer: Digest, name: Name, view: View) -> Bool {
  is_wanted(name, view, peer)
    and view.replicas.get(name) is some(held)
    and if peer.position(name) is some(listed) {
      listed.generation < held.generation
    } else {
      view.ended.has(name)
    }
}

// A share tells of this run, or else there are no facts, and other news leaves no room for it.
pub spec fn has_restart_unless_full(
  name: Name,
  held: Replica,
  ends: [End],
  shares: [Share],
  budget: Int,
) -> Bool {
  if any share in shares { share.is_about(name, held.generation) } { return true }
  size = wire.empty_share_size(name, held.generation, after: 0, held.pulse.heartbeat)
  (every share in shares { share.delta.updates.is_empty() })
    and ends.sum(wire.end_size) + wire.updates_size(shares) + size > budget
}
