// The proof that a digest never hides a gap, by induction over all that can happen in a cluster.
// Every view, and every message that was ever sent, `follows` each publisher's own replica. That's
// so at the start, and stays so when a node sends, receives, publishes or restarts. The step for
// receiving is a claim on `View.apply`, and the others are here.
import random { Rng }
import ./core/digest { Digest }
import ./core/replica { Generation, Replica }
import ./core/selection
import ./core/summary
import ./core/view { Name, Share, View, all_follow }

pub proof fn a_publisher_follows_itself(publisher: View) {
  claim publisher.follows(publisher.owner, publisher.own())
}

pub proof fn a_new_node_follows_the_others(
  owner: Name,
  generation: Generation,
  name: Name,
  source: Replica,
) {
  require name != owner
  claim View.new(owner, generation).follows(name, source)
}

// This holds whatever digest the peer sent, and whatever the budget cuts off.
pub fn sending_leaves_no_gap(
  sender: View,
  peer: Digest,
  budget: Int,
  edit rng: Rng,
  name: Name,
  source: Replica,
) -> List<Share> {
  claim if sender.follows(name, source) { all_follow(result, name, source) }

  selection.select(sender, peer, budget, edit rng)
}

// `View.publish` claims what this requires, and a higher generation meets it too.
pub proof fn publishing_or_restarting_leaves_no_gap(
  name: Name,
  before: Replica,
  after: Replica,
  reader: View,
  in_flight: [Share],
) {
  require after.is_no_older_than(before)
  claim if reader.follows(name, before) { reader.follows(name, after) }
  claim if all_follow(in_flight, name, before) { all_follow(in_flight, name, after) }
}

// The conclusion: the reader shows each current value or deletion, up to the version in its digest.
pub fn a_digest_hides_no_gap(
  reader: View,
  budget: Int,
  edit rng: Rng,
  name: Name,
  source: Replica,
) -> Digest {
  claim if reader.follows(name, source) {
    every entry in result.entries {
      if entry.publisher == name and entry.position.generation == source.generation {
        every current in source.updates {
          if current.version <= entry.position.version {
            reader.replicas.get(name) is some(held) and held.get(current.key) == current.value
          }
        }
      }
    }
  }

  summary.summarize(reader, budget, edit rng)
}
