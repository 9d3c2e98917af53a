// Chooses the news of ended runs that goes in a message. A peer is only told of a run that its
// digest lists, so the news stops taking room by itself once nobody holds that run.
import ./digest { Digest, Entry }
import ./fitting { fit }
import ./needs { has_end_unless_full, is_over, is_owed, room_for_ends }
import ./payload { End, Share }
import ./restarts
import ./view { View }
import ./wire

pub data Notices {
  ends: List<End>,
  // If the peer's own run has ended, this announces any later one that's held. The peer has to
  // start above that too, so it goes in the same message as the end.
  successor: List<Share>,
  room: Int,  // What they leave of a message.
}

// An end that doesn't fit waits for the peer's next digest.
pub fn select(view: View, peer: Digest, budget: Size) -> Notices {
  proved require every name, _ in view.replicas { wire.budget_for_name(name) <= budget }
  claim 0 <= result.room == room_for_ends(view, peer, budget) - result.ends.sum(wire.end_size)
  claim room_for_ends(view, peer, budget) == budget - wire.updates_size(result.successor)
  claim every end in result.ends { is_owed(end, view, peer) }
  claim if needs.successor(view, peer) is some(held) {
    result.successor == [restarts.announcement(peer.sender.publisher, held)]
  } else {
    result.successor.is_empty()
  }

  claim if view.has_left or needs.successor(view, peer) is not none { result.ends.size > 0 }
  claim every share in result.successor { needs.announces_successor(share, view, peer) }

  // None is left out unless there's no room for it.
  claim every end: End {
    if is_owed(end, view, peer) and not result.ends.has(end) { wire.end_size(end) > result.room }
  }

  // There's always room for the two nodes' own ends, if the budget can list their names.
  claim every end: End {
    if is_owed(end, view, peer) and wire.budget_for_name(end.publisher) <= budget {
      has_end_unless_full(end, result.ends, view, peer, budget)
    }
  }

  successor = announce_successor(view, peer)
  var room = budget - wire.empty_updates_size - successor.sum(restarts.announcement_size)
  ends = fit(owed(view, peer), wire.end_size, edit room).taken
  prove if view.has_left {
    is_owed(End { publisher: view.owner, generation: view.own().generation }, view, peer)
  }

  Notices { ends, successor, room }
}

fn announce_successor(view: View, peer: Digest) -> List<Share> {
  end = end_of(view, peer.sender) else return []
  held = view.replicas.get(end.publisher) else return []
  [restarts.announcement(end.publisher, held)]
}

// The ends of the two nodes themselves come first, whatever the digest lists. A node that has left
// may not get to talk to anyone else, and one that was removed has to find out.
fn owed(view: View, peer: Digest) -> List<End> {
  claim every end: End { result.has(end) == is_owed(end, view, peer) }
  claim every end in result {
    if end.publisher == view.owner or is_over(peer.sender, end) {
      result[0] == end or (result[0].publisher == view.owner and result.get(1) == end)
    }
  }

  var ends = List<End>()
  if view.has_left {
    ends.push(End { publisher: view.owner, generation: view.own().generation })
  }

  if end_of(view, peer.sender) is some(end) { ends.push(end) }
  for entry in peer.entries {
    if end_of(view, entry) is some(end) and entry != peer.sender { ends.push(end) }
  }

  ends
}

fn end_of(view: View, entry: Entry) -> End? {
  generation = try view.ended.get(entry.publisher)
  if entry.position.generation > generation { return none }
  End { publisher: entry.publisher, generation }
}
