// A cluster of a real size, in which each node starts one exchange a round with a random peer. The
// benchmarks and tests/scale.tests share it, so that the tests meet what the README measured.
import gossip { Change, Generation, Node, Patience }
import random { Rng }
import ./exchange { exchange_by }

// As large as a time in milliseconds, since that leaves a digest room for fewer names.
const first_generation = 1_800_000_000_000

pub data Crowd {
  nodes: List<Node>,
  rng: Rng,
  loss: F64,               // The chance that a message is lost.
  generation: Generation,  // That of each node that `grow_to` starts.
}

// Has the conditions of the README's tables: 21-byte names, five facts each, a time for the
// generation, and one message in ten lost.
pub fn Crowd.new(size: Size, seed: Int, patience: Patience = gossip.default_patience) -> Crowd {
  var crowd = Crowd {
    nodes: [],
    rng: random.new(seed),
    loss: 0.1,
    generation: first_generation + seed,
  }

  crowd.grow_to(size, patience)
  crowd
}

pub fn Crowd.grow_to(edit self, size: Size, patience: Patience) {
  for number in @nodes.size..size {
    var node = Node.new("node-{number.zero_pad(4)}.example.com", @generation, patience: patience)
    for index in 0..5 { node.set("key-{index}", "value-{index}") }
    @nodes.push(node)
  }
}

pub fn Crowd.run_round(edit self) {
  @watch_round((_, _) => {})
}

// Runs a round, and shows `watch` each message that arrives and the changes that it made.
pub fn Crowd.watch_round(edit self, watch: fn([u8], [Change])) {
  for opener in 0..@nodes.size {
    peer = (opener + 1 + @rng.below(@nodes.size - 1)) % @nodes.size
    @nodes.edit_two(opener, peer, (first, second) => {
      exchange_by(edit first, edit second, (message, receiver) => {
        // A needless draw would change the peers, and so the README's figures for bench/main.stet.
        if @loss > 0.0 and @rng.chance(@loss) { return [] }
        received = receiver.receive(message)
        watch(message, received.changes)
        received.replies
      })
    })
  }
}
