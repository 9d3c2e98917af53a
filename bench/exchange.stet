// Runs a whole exchange between two nodes, for every test and benchmark.
import gossip { Change, Node }

// `deliver` stands in for the network. It's given each message and the node that it's for, and
// returns that node's replies, of which a lost or refused message has none.
pub fn exchange_by<E>(
  edit opener: Node,
  edit peer: Node,
  deliver: fn([u8], edit Node) -> List<List<u8>> fails E,
) {
  send(opener.start_exchange(), edit opener, edit peer, deliver)
}

// Loses nothing, and fails at the first refusal. Returns the changes that the opener reported.
pub fn exchange(edit opener: Node, edit peer: Node) -> ignorable List<Change> {
  require opener.name() != peer.name()

  opener_name = copy opener.name()
  var changes = List<Change>()
  exchange_by(edit opener, edit peer, (message, receiver) => {
    received = receiver.receive(message)
    if receiver.name() == opener_name { changes.extend(received.changes) }
    received.replies
  })

  changes
}

fn send<E>(
  message: [u8],
  edit sender: Node,
  edit receiver: Node,
  deliver: fn([u8], edit Node) -> List<List<u8>> fails E,
) {
  max_depth 3  // The opening, its replies, and the updates that its answer asks for.

  if message.size > sender.budget { panic("a message is larger than its sender's budget") }
  for reply in deliver(message, edit receiver) { send(reply, edit receiver, edit sender, deliver) }
}
