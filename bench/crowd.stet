// The cluster that the README's tables are measured on.
import gossip { Node, Patience }
import random { Rng }

// As large as a time in milliseconds, since that leaves a digest room for fewer names.
const generation = 1_800_000_000_000

fn send(edit nodes: List<Node>, message: [u8], sender: Int, receiver: Int, edit rng: Rng) {
  if rng.chance(0.1) { return }
  for reply in nodes[receiver].receive(message).replies {
    // allow(may-not-terminate): an exchange is at most three messages deep.
    send(edit nodes, reply, receiver, sender, edit rng)
  }
}

pub fn start(node_count: Int, seed: Int, patience: Patience) -> List<Node> {
  var nodes = List.filled_by(node_count, index => {
    Node.new("node-{index.zero_pad(4)}.example.com", generation + seed, patience: patience)
  })

  for edit node in nodes {
    for index in 0..5 { node.set("key-{index}", "value-{index}") }
  }

  nodes
}

// Each node starts one exchange with a random peer.
pub fn run_round(edit nodes: List<Node>, edit rng: Rng) {
  for opener in 0..nodes.size {
    peer = (opener + 1 + rng.below(nodes.size - 1)) % nodes.size
    opening = nodes[opener].start_exchange()
    send(edit nodes, opening, opener, peer, edit rng)
  }
}
