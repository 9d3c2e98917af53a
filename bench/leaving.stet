// Measures how many rounds it takes until no node that stays holds any that left at once. The
// cluster has 21-byte names and five facts each, and loses one message in ten.
import ./crowd { Crowd }

fn rounds_to_leave(node_count: Int, leaving: Int, seed: Int) -> Int {
  var crowd = Crowd.new(node_count, seed)
  while crowd.nodes.any(node => node.publishers().size < node_count) { crowd.run_round() }

  staying = node_count - leaving
  for edit node in crowd.nodes[staying..] { node.leave() }

  var rounds = 0
  while crowd.nodes[..staying].any(node => node.publishers().size > staying) {
    crowd.run_round()
    rounds += 1
  }

  rounds
}

fn main() -> u8 {
  [some(node_count), some(leaving), some(seed)] = Env.args()
      .map(arg => Size.of(try arg.to_int())) else {
    Log.line("usage: leaving NODES LEAVING SEED")
    return 2
  }

  Console.print("everyone knew after {rounds_to_leave(node_count, leaving, seed)} rounds")
  0
}
