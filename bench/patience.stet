// Measures the least patience with which no live node would have been reported down. The cluster
// starts from nothing, with 21-byte names and five facts each, and loses one message in ten.
import gossip { Name }
import ./crowd { Crowd }

fn longest_silence(node_count: Int, rounds: Int, seed: Int) -> Int {
  // With a patience of 1, a tick reports just the members that gave a sign of life since the last.
  var crowd = Crowd.new(node_count, seed, patience: 1), longest = 0
  var last_reports = List.filled(node_count, Map<Name, Int>())
  for round in 0..rounds {
    for index, edit node in crowd.nodes {
      for change in node.tick() {
        if last_reports[index].put(change.publisher, round) is some(previous) {
          longest = max(longest, round - previous)
        }
      }
    }

    crowd.run_round()
  }

  // A silence that's still going on counts too.
  for reports in last_reports {
    for _, round in reports { longest = max(longest, rounds - round) }
  }

  longest
}

fn main() -> u8 {
  [some(node_count), some(rounds), some(seed)] = Env.args()
      .map(arg => Size.of(try arg.to_int())) else {
    Log.line("usage: patience NODES ROUNDS SEED")
    return 2
  }

  Console.print("needed a patience of {longest_silence(node_count, rounds, seed) + 1}")
  0
}
