// Measures the least patience with which no live node would have been reported down. The cluster
// starts from nothing, with 21-byte names and five facts each, and loses one message in ten.
import gossip { Name, Node }
import random { Rng }

// As large as a time in milliseconds, since that leaves a digest room for fewer names.
const generation = 1_800_000_000_000

fn send(edit nodes: List<Node>, message: [u8], sender: Int, receiver: Int, edit rng: Rng) {
  if rng.chance(0.1) { return }
  for reply in nodes[receiver].receive(message).replies {
    // allow(may-not-terminate): an exchange is at most three messages deep.
    send(edit nodes, reply, receiver, sender, edit rng)
  }
}

fn longest_silence(node_count: Int, rounds: Int, seed: Int) -> Int {
  // With a patience of 1, a tick reports just the members that gave a sign of life since the last.
  var nodes = List.filled_by(node_count, index => {
    Node.new("node-{index.zero_pad(4)}.example.com", generation + seed, patience: 1)
  })

  for edit node in nodes {
    for index in 0..5 { node.set("key-{index}", "value-{index}") }
  }

  var rng = random.new(seed), longest = 0
  var last_reports = List.filled(node_count, Map<Name, Int>())
  for round in 0..rounds {
    for index, edit node in nodes {
      for change in node.tick() {
        if last_reports[index].put(change.publisher, round) is some(previous) {
          longest = max(longest, round - previous)
        }
      }
    }

    for opener in 0..node_count {
      peer = (opener + 1 + rng.below(node_count - 1)) % node_count
      opening = nodes[opener].start_exchange()
      send(edit nodes, opening, opener, peer, edit rng)
    }
  }

  // A silence that's still going on counts too.
  for reports in last_reports {
    for _, round in reports { longest = max(longest, rounds - round) }
  }

  longest
}

fn main() -> u8 {
  [some(node_count), some(rounds), some(seed)] = Env.args()
      .map(arg => Size.of(try arg.to_int())) else {
    Log.line("usage: patience NODES ROUNDS SEED")
    return 2
  }

  Console.print("needed a patience of {longest_silence(node_count, rounds, seed) + 1}")
  0
}
