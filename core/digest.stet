// A digest says how far a node has got with each publisher, and the latest heartbeat that it holds.
import ./pulse { Heartbeat }
import ./replica { Position, Replica }
import ./view { Name, View }

pub data Entry { publisher: Name, position: Position, heartbeat: Heartbeat }

pub fn entry_for(publisher: Name, held: Replica) -> Entry {
  Entry { publisher, position: held.position(), heartbeat: held.pulse.heartbeat }
}

// If a node's entries don't all fit in a message, it sends a partial digest. That's an unbroken run
// of them in order of name, which may wrap around from the last name to the first. That may leave
// out the node's own entry, so `sender` always has it.
pub data Digest { sender: Entry, entries: List<Entry>, is_partial: Bool }

// Whether the digest would list this publisher, if its sender had heard of it. That's how a
// publisher that the sender lacks is told from one that it had no room for.
pub fn Digest.covers(self, publisher: Name) -> Bool {
  if not @is_partial { return true }
  first = @entries.first()?.publisher else return false
  last = @entries[@entries.size - 1].publisher
  if first <= last { first <= publisher <= last } else { publisher >= first or publisher <= last }
}

pub fn Digest.positions(self) -> Map<Name, Position> {
  claim every name: Name { result.get(name) == @position(name) }

  var positions = Map<Name, Position>()
  for entry in @entries { positions[entry.publisher] = entry.position }
  positions
}

// Each entry says just how far the view has got. Nor is a name left out that's covered and known,
// so a peer never sends what's already held.
pub spec fn Digest.describes(self, view: View) -> Bool {
  @sender.publisher == view.owner
    and @sender.describes(view)
    and (every entry in @entries { entry.describes(view) })
    and every name, _ in view.replicas {
      if @covers(name) {
        any entry in @entries { entry.publisher == name }
      }
    }
}

spec fn Entry.describes(self, view: View) -> Bool {
  view.replicas.get(@publisher) is some(held)
    and @position == held.position()
    and @heartbeat == held.pulse.heartbeat
}

// It covers every name. Or else it lists at least two, and covers every name from each to the next,
// even where that wraps around.
pub spec fn Digest.asks_enough(self) -> Bool {
  if not @is_partial {
    return every name: Name { @covers(name) }
  }

  @entries.size >= 2 and every i in 1..@entries.size {
    (from, to) = (@entries[i - 1].publisher, @entries[i].publisher)
    from != to and every name: Name {
      if from <= name <= to or (to < from and (name >= from or name <= to)) { @covers(name) }
    }
  }
}

// Where the digest says that its sender is with a publisher.
pub spec fn Digest.position(self, publisher: Name) -> Position? {
  @entries.last_where(entry => entry.publisher == publisher)?.position
}
