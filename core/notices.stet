// Chooses the news of ended runs that goes in a message. A peer is only told of a run that its
// digest lists, so the news stops taking room by itself once nobody holds that run.
import ./digest { Digest, Entry }
import ./traffic { is_over, is_owed, is_told }
import ./view { End, View }
import ./wire

// An end that doesn't fit waits for the peer's next digest.
pub fn select(view: View, peer: Digest, budget: Int) -> List<End> {
  require budget >= wire.empty_updates_size
  claim wire.empty_updates_size + result.sum(wire.end_size) <= budget
  claim every end in result { is_owed(end, view, peer) }

  // None is left out unless there's no room for it.
  claim every end: End {
    if is_owed(end, view, peer) and not result.has(end) {
      wire.empty_updates_size + result.sum(wire.end_size) + wire.end_size(end) > budget
    }
  }

  // There's always room for the two nodes' own ends, if the budget can list their names.
  claim every end: End {
    if is_owed(end, view, peer)
        and max(wire.budget_for_name(end.publisher), wire.budget_for_name(view.owner)) <= budget {
      is_told(end, result, view, peer, budget)
    }
  }

  var ends = List<End>(), room = budget - wire.empty_updates_size
  candidates = owed(view, peer)
  for index, end in candidates {
    invariant 0 <= room == budget - wire.empty_updates_size - ends.sum(wire.end_size)
    invariant every done in candidates[..index] { ends.has(done) or wire.end_size(done) > room }
    invariant room >= budget - wire.empty_updates_size - candidates[..index].sum(wire.end_size)
    invariant every i in 0..index {
      ends.has(candidates[i])
        or candidates[..i + 1].sum(wire.end_size) > budget - wire.empty_updates_size
    }

    size = wire.end_size(end)
    if size > room { continue }
    room -= size
    ends.push(end)
  }

  ends
}

// The ends of the two nodes themselves come first, whatever the digest lists. A node that has left
// may not get to talk to anyone else, and one that was removed has to find out.
fn owed(view: View, peer: Digest) -> List<End> {
  claim every end: End { result.has(end) == is_owed(end, view, peer) }
  claim every end in result {
    if end.publisher == view.owner or is_over(peer.sender, end) {
      result[0] == end or (result[0].publisher == view.owner and result.get(1) == end)
    }
  }

  var ends = List<End>()
  if view.has_left {
    ends.push(End { publisher: view.owner, generation: view.own().generation })
  }

  if end_of(view, peer.sender) is some(end) { ends.push(end) }
  for entry in peer.entries {
    if end_of(view, entry) is some(end) and entry != peer.sender { ends.push(end) }
  }

  ends
}

fn end_of(view: View, entry: Entry) -> End? {
  generation = try view.ended.get(entry.publisher)
  if entry.position.generation > generation { return none }
  End { publisher: entry.publisher, generation }
}
