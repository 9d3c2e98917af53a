// Starts a cluster from nothing, and measures how long its nodes take to agree. They have short
// names, and no message is lost.
import gossip { Node }
import random
import ./crowd { Crowd }

fn measure(node_count: Int, facts_each: Int) {
  started = Clock.monotonic()
  var nodes = List.filled_by(node_count, index => Node.new("node-{index}", generation: 1))
  for edit node in nodes {
    for index in 0..facts_each { node.set("key-{index}", "value-{index}") }
  }

  var crowd = Crowd { nodes, rng: random.new(1), loss: 0.0, generation: 1 }
  var rounds = 0, unlearned = node_count * (node_count - 1) * facts_each
  while unlearned > 0 {
    rounds += 1
    crowd.watch_round((_, changes) => {
      unlearned -= changes.count(change => change.event is :set(_, _))
    })
  }

  Console.print("agreed after {rounds} rounds, in {Clock.monotonic() - started}")
}

fn main() -> u8 {
  [some(node_count), some(facts_each)] = Env.args().map(arg => Size.of(try arg.to_int())) else {
    Log.line("usage: bench NODES FACTS_EACH")
    return 2
  }

  measure(node_count, facts_each)
  0
}
