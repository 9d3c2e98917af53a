// Starts a cluster from nothing, and measures how long its nodes take to agree.
import gossip { Node }
import random

type Packet { sender: Int, receiver: Int, bytes: List<u8> }

// Returns how many facts the two nodes learned.
fn exchange(edit nodes: List<Node>, opener: Int, peer: Int) -> Int {
  var learned = 0
  var packets: List<Packet> = [
    Packet { sender: opener, receiver: peer, bytes: nodes[opener].start_exchange() },
  ]
  while packets.pop() is some(packet) {
    received = nodes[packet.receiver].receive(packet.bytes)
    learned += received.changes.count(change => change.event is :set(_, _))
    for bytes in received.replies {
      packets.push(Packet { sender: packet.receiver, receiver: packet.sender, bytes })
    }
  }

  learned
}

fn measure(node_count: Int, facts_each: Int) {
  started = Clock.monotonic()
  var nodes = List.filled_by(node_count, index => Node.new("node-{index}", generation: 1))
  for edit node in nodes {
    for index in 0..facts_each { node.set("key-{index}", "value-{index}") }
  }

  var rng = random.new(1), rounds = 0, unlearned = node_count * (node_count - 1) * facts_each
  while unlearned > 0 {
    rounds += 1
    for opener in 0..node_count {
      peer = (opener + 1 + rng.below(node_count - 1)) % node_count
      unlearned -= exchange(edit nodes, opener, peer)
    }
  }

  Console.print("agreed after {rounds} rounds, in {Clock.monotonic() - started}")
}

fn main() -> u8 {
  [some(node_count), some(facts_each)] = Env.args().map(arg => Size.of(try arg.to_int())) else {
    Log.line("usage: bench NODES FACTS_EACH")
    return 2
  }

  measure(node_count, facts_each)
  0
}
