// Makes a digest of a view that fits in a message.
import random { Rng }
import ./digest { Digest, Entry, entry_for }
import ./view { View }
import ./wire

// Lists as many publishers as fit, in order of name from a random one. Taking the names in turn
// could fall into step with the caller's choice of peers, so that some peer was never asked about
// some name.
pub fn summarize(view: View, budget: Int, edit rng: Rng) -> Digest {
  require budget >= wire.empty_digest_size(entry_for(view.owner, view.own()))
  claim result.describes(view)
  claim wire.digest_size(result) <= budget

  claim if every name, _ in view.replicas { wire.budget_for_name(name) <= budget } {
    result.asks_enough()
  }

  // It only stops at an entry that doesn't fit.
  claim if result.is_partial {
    any name, held in view.replicas {
      wire.digest_size(result) + wire.entry_size(entry_for(name, held)) > budget
    }
  }

  names = view.replicas.keys().sorted()
  prove every i in 0..names.size {
    every j in 0..i { names[j] < names[i] }
  }

  prove every name, _ in view.replicas { names.has(name) }
  start = rng.below(names.size)
  sender = entry_for(view.owner, view.own())
  var entries = List<Entry>(), left = budget - wire.empty_digest_size(sender)
  for offset in 0..names.size {
    invariant 0 <= left == budget - wire.empty_digest_size(sender) - entries.sum(wire.entry_size)
    invariant entries.size == offset
    invariant every i in 0..offset { entries[i].publisher == names[rotated(start, i, names.size)] }
    invariant every i in 0..names.size {
      if steps_to(start, i, names.size) < offset {
        entries[steps_to(start, i, names.size)].publisher == names[i]
      }
    }

    publisher = names[(start + offset) % names.size]
    entry = entry_for(publisher, view.replicas[publisher])
    left -= wire.entry_size(entry)
    if left < 0 { return Digest { sender, entries, is_partial: true } }
    entries.push(entry)
  }

  Digest { sender, entries, is_partial: false }
}

spec fn rotated(start: Int, offset: Int, size: Int) -> Int {
  if start + offset < size { start + offset } else { start + offset - size }
}

spec fn steps_to(start: Int, index: Int, size: Int) -> Int {
  if index >= start { index - start } else { index + size - start }
}
