// The README's first example.
import gossip { Node }

fn main() {
  var db = Node.new("db", generation: 1)
  var web = Node.new("web", generation: 1)

  db.set("address", "10.0.0.1:5432")
  deliver(web.start_exchange(), edit web, edit db)

  address = web.get("db", "address") else "an unknown address"
  Console.print("db is at {address}")
}

// Stands in for the network. Each reply goes back to the node that sent the message.
fn deliver(message: [u8], edit sender: Node, edit receiver: Node) {
  max_depth 3  // An exchange is at most three messages deep.

  for reply in receiver.receive(message).replies { deliver(reply, edit receiver, edit sender) }
}
