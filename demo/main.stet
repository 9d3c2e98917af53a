// Three nodes gossip in messages of 105 bytes, and "web" prints what it learns. It never talks to
// "db", so all that it knows of that node comes by way of "cache".
import gossip { Change, Node }

const budget = 105

// Stands in for the network. A real program sends each reply to wherever the message came from.
fn deliver(message: [u8], edit sender: Node, edit receiver: Node) {
  received = receiver.receive(message) catch refusal {
    Log.line("dropped a message: {refusal}")
    return
  }

  if receiver.name() == "web" and not received.changes.is_empty() {
    Console.print("  a message of {message.size} bytes")
    for change in received.changes { Console.print("    {describe(change)}") }
  }

  // allow(may-not-terminate): an exchange is at most three messages deep.
  for reply in received.replies { deliver(reply, edit receiver, edit sender) }
}

fn describe(change: Change) -> Text {
  match change.event {
    :joined => "{change.publisher} joined"
    :restarted => "{change.publisher} restarted"
    :set(key, value) => "{change.publisher}: {key} = {value}"
    :deleted(key) => "{change.publisher}: {key} is gone"
    :down => "{change.publisher} is down"
    :up => "{change.publisher} is up"
    :left => "{change.publisher} left"
  }
}

// A real program starts an exchange with a random peer every second or so.
fn gossip_twice(edit db: Node, edit cache: Node, edit web: Node) {
  for _ in 0..2 {
    deliver(db.start_exchange(), edit db, edit cache)
    deliver(web.start_exchange(), edit web, edit cache)
  }
}

fn main() {
  var db = Node.new("db", generation: 1, budget)
  var cache = Node.new("cache", generation: 1, budget)
  var web = Node.new("web", generation: 1, budget)

  Console.print("The facts don't fit in one message, and db has the most to tell.")
  db.set("address", "db-1.east.example.com:5432")
  db.set("role", "primary")
  db.set("load", "0%")
  cache.set("address", "cache-1.east.example.com:6379")
  gossip_twice(edit db, edit cache, edit web)

  Console.print("db changes its load 99 times, and gives up its role.")
  for load in 1..=99 { db.set("load", "{load}%") }
  db.delete("role")
  gossip_twice(edit db, edit cache, edit web)

  Console.print("db restarts at a new address.")
  db = Node.new("db", generation: 2, budget)
  db.set("address", "db-9.east.example.com:5432")
  gossip_twice(edit db, edit cache, edit web)
}
