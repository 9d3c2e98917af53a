// Chooses the news of ended runs that goes in a message. A peer is only told of a run that its
// digest lists, so the news stops taking room by itself once nobody holds that run.
import ./digest { Digest, Entry }
import ./view { End, View }
import ./wire

// An end that doesn't fit waits for the peer's next digest.
pub fn select(view: View, peer: Digest, budget: Int) -> List<End> {
  var ends = List<End>(), room = budget - wire.empty_updates_size
  for end in owed(view, peer) {
    size = wire.end_size(end)
    if size > room { continue }
    room -= size
    ends.push(end)
  }

  ends
}

// The ends of the two nodes themselves come first, whatever the digest lists. A node that has left
// may not get to talk to anyone else, and one that was removed has to find out.
fn owed(view: View, peer: Digest) -> List<End> {
  var ends = List<End>()
  if view.has_left {
    ends.push(End { publisher: view.owner, generation: view.own().generation })
  }

  if end_of(view, peer.sender) is some(end) { ends.push(end) }
  for entry in peer.entries {
    if end_of(view, entry) is some(end) and entry != peer.sender { ends.push(end) }
  }

  ends
}

fn end_of(view: View, entry: Entry) -> End? {
  generation = try view.ended.get(entry.publisher)
  if entry.position.generation > generation { return none }
  End { publisher: entry.publisher, generation }
}
