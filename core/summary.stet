// Makes a digest of a view that fits in a message.
import random { Rng }
import ./digest { Digest, Entry }
import ./view { View }
import ./wire

// Lists as many publishers as fit, in order of name from a random one. Taking the names in turn
// could fall into step with the caller's choice of peers, so that some peer was never asked about
// some name.
pub fn summarize(view: View, budget: Int, edit rng: Rng) -> Digest {
  require budget >= wire.empty_digest_size
  claim result.describes(view)
  claim wire.digest_size(result) <= budget

  names = view.replicas.keys().sorted()
  start = rng.below(names.size)
  var entries = List<Entry>(), left = budget - wire.empty_digest_size
  for offset in 0..names.size {
    invariant 0 <= left == budget - wire.empty_digest_size - entries.sum(wire.entry_size)

    publisher = names[(start + offset) % names.size]
    entry = Entry { publisher, position: view.replicas[publisher].position() }
    left -= wire.entry_size(entry)
    if left < 0 { return Digest { entries, is_partial: true } }
    entries.push(entry)
  }

  Digest { entries, is_partial: false }
}
