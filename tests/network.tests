// Nodes that are called by name, on a network that loses nothing. It keeps every message, and what
// each node reported and refused.
import gossip { Change, Generation, Name, Node, Patience, Refusal }
import ../bench/exchange { exchange_by }

// These take as much room in a message as a real time and a real host's name do.
pub const usual_generation = 1_800_000_000_000
pub const ip: Name = "ip-10-0-0-12.eu-west-1.compute.internal"

pub data Network {
  nodes: Map<Name, Node> = Map(),
  sent: List<List<u8>> = [],
  reports: Map<Name, List<Text>> = Map(),
  refusals: Map<Name, List<Refusal>> = Map(),
}

pub fn Network.of(
  names: [Name],
  generation: Generation = 1,
  budget: Size = gossip.default_budget,
  patience: Patience = 3,
) -> Network {
  var network = Network {}
  for name in names { network.start(name, generation, budget, patience) }
  network
}

pub fn Network.start(
  edit self,
  name: Name,
  generation: Generation = 1,
  budget: Size = gossip.default_budget,
  patience: Patience = 3,
) {
  @nodes[name] = Node.new(name, generation, budget, patience)
  @reports[name] = []
  @refusals[name] = []
}

// The changes that a node has reported since this was last asked. A test that expects refusals has
// to take those first, so that none goes unnoticed.
pub fn Network.take_reports(edit self, name: Name) -> Text {
  expect @refusals[name].is_empty()
  replace(edit @reports[name], []).join("; ")
}

// The same, leaving out the changes to other publishers.
pub fn Network.take_reports_of(edit self, name: Name, publisher: Name) -> Text {
  @reports[name].retain(line => line.starts_with("{publisher} "))
  @take_reports(name)
}

// The refusals that a node has made since this was last asked.
pub fn Network.take_refusals(edit self, name: Name) -> List<Refusal> {
  replace(edit @refusals[name], [])
}

pub fn Network.clear_reports(edit self) {
  for _, edit lines in @reports { lines.clear() }
}

pub fn Network.tick(edit self, name: Name, times: Int = 1) {
  for _ in 0..times { @record(name, @nodes[name].tick()) }
}

pub fn Network.set_patience(edit self, name: Name, patience: Patience) {
  @record(name, @nodes[name].set_patience(patience))
}

pub fn Network.remove(edit self, remover: Name, member: Str) {
  @record(remover, @nodes[remover].remove(member))
}

pub fn Network.exchange(edit self, opener: Name, peer: Name) {
  @nodes.edit_two(opener, peer, (first, second) => {
    exchange_by(edit first, edit second, (message, receiver) => {
      @sent.push(copy message)
      receive(message, edit receiver, edit @reports, edit @refusals)
    })
  })
}

pub fn Network.talk(edit self, opener: Name, peer: Name, exchanges: Int = 3) {
  for _ in 0..exchanges { @exchange(opener, peer) }
}

// Everyone talks with everyone, and what they report is dropped.
pub fn Network.agree(edit self) {
  names = @nodes.keys()
  for opener in names {
    for peer in names.filter(name => name != opener) { @talk(opener, peer) }
  }

  @clear_reports()
}

// Delivers every earlier message to this node, whoever it was for.
pub fn Network.replay(edit self, name: Name) {
  for message in copy @sent { _ = @deliver(message, name) }
}

// Returns the replies.
pub fn Network.deliver(edit self, message: [u8], name: Name) -> List<List<u8>> {
  @sent.push(copy message)
  receive(message, edit @nodes[name], edit @reports, edit @refusals)
}

// Records what the node reports or refuses, and returns its replies.
fn receive(
  message: [u8],
  edit node: Node,
  edit reports: Map<Name, List<Text>>,
  edit refusals: Map<Name, List<Refusal>>,
) -> List<List<u8>> {
  received = node.receive(message) catch refusal {
    refusals[node.name()].push(refusal)
    return []
  }

  expect received.replies.all(reply => reply.size <= node.budget)
  reports[node.name()].append(received.changes.map(describe))
  received.replies
}

fn Network.record(edit self, name: Name, changes: [Change]) {
  @reports[name].append(changes.map(describe))
}

fn describe(change: Change) -> Text { "{change.publisher} {change.event}" }
