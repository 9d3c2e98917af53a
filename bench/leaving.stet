// Measures how many rounds it takes until no node that stays holds any that left at once. The
// cluster has 21-byte names and five facts each, and loses one message in ten.
import gossip { Node }
import random
import ./crowd

fn rounds_to_leave(node_count: Int, leaving: Int, seed: Int) -> Int {
  var nodes = crowd.start(node_count, seed, gossip.default_patience), rng = random.new(seed)
  while nodes.any(node => node.publishers().size < node_count) {
    crowd.run_round(edit nodes, edit rng)
  }

  staying = node_count - leaving
  for edit node in nodes[staying..] { node.leave() }

  var rounds = 0
  while nodes[..staying].any(node => node.publishers().size > staying) {
    crowd.run_round(edit nodes, edit rng)
    rounds += 1
  }

  rounds
}

fn main() -> u8 {
  [some(node_count), some(leaving), some(seed)] = Env.args()
      .map(arg => Size.of(try arg.to_int())) else {
    Log.line("usage: leaving NODES LEAVING SEED")
    return 2
  }

  Console.print("everyone knew after {rounds_to_leave(node_count, leaving, seed)} rounds")
  0
}
