import gossip { Change, HasLeft, Name, Node, NotDown, Position, Refusal, TooLarge }
import ../bench/exchange { exchange }

test "one exchange carries facts in both directions" {
  var ann = Node.new("ann", 1), bob = Node.new("bob", 4)
  ann.set("zone", "east")
  bob.set("zone", "west")
  expect exchange(edit ann, edit bob) == [
    Change { publisher: "bob", event: :joined },
    Change { publisher: "bob", event: :set("zone", "west") },
  ]

  expect bob.get("ann", "zone") == "east" and bob.get("bob", "zone") == "west"
  expect bob.publishers() == ["ann", "bob"]
  expect ann.position("bob") == Position { generation: 4, version: 1 }
}

test "nodes that agree swap only digests" {
  var ann = Node.new("ann", 1), bob = Node.new("bob", 1)
  ann.set("zone", "east")
  exchange(edit ann, edit bob)
  replies = bob.receive(ann.start_exchange()).replies
  expect replies.size == 1
  expect ann.receive(replies[0]).replies.is_empty()
}

test "an unknown publisher has nothing to read" {
  ann = Node.new("ann", 1)
  name = each("bob", "")
  expect ann.get(name, "zone") is none and ann.facts(name) is none and ann.position(name) is none
}

test "a deletion is relayed by a node that never held the value" {
  var ann = Node.new("ann", 1), bob = Node.new("bob", 1), cy = Node.new("cy", 1)
  ann.set("zone", "east")
  exchange(edit cy, edit ann)
  ann.delete("zone")
  exchange(edit bob, edit ann)
  expect exchange(edit cy, edit bob).has(Change { publisher: "ann", event: :deleted("zone") })
  expect cy.get("ann", "zone") is none and bob.get("ann", "zone") is none
}

test "a message from before a restart changes nothing after it" {
  var ann = Node.new("ann", 1), bob = Node.new("bob", 1)
  for beat in 1..=9 { ann.set("beat", "{beat}") }
  delayed = ann.receive(bob.start_exchange()).replies[0]

  ann = Node.new("ann", 2)
  ann.set("beat", "0")
  exchange(edit bob, edit ann)
  expect bob.receive(delayed).changes.is_empty()
  expect bob.get("ann", "beat") == "0"
}

test "the largest fact that's accepted gets through, and so does its deletion" {
  var ann = Node.new("ann", Int.max_value(), budget: 100), bob = Node.new("bob", 1, budget: 100)
  key = "k".repeat(53)
  ann.set(key, "")
  expect ann.set(key, "v") fails TooLarge { needed_budget: 101 }
  exchange(edit bob, edit ann)
  expect bob.get("ann", key) == ""

  ann.delete(key)
  exchange(edit bob, edit ann)
  expect bob.get("ann", key) is none
}

test "the publisher's name counts toward the size of a fact" {
  size = each(1, 29)
  var node = Node.new("n".repeat(size), 1, budget: 250)
  node.set("", "v".repeat(205 - size))
  expect node.set("", "v".repeat(206 - size)) fails TooLarge { needed_budget: 251 }
  expect node.get(node.name(), "") == "v".repeat(205 - size)
}

test "a node fills its digests and its updates to the last byte of the default budget" {
  var hub = Node.new("hub", 1), reader = Node.new("new", 1)
  expect hub.budget == 1200

  // The message takes 3 bytes, the share 8, and each update 6 and its value.
  hub.set("a", "v".repeat(600))
  hub.set("b", "v".repeat(577))
  expect hub.receive(reader.start_exchange()).replies[0].size == 1200

  // The digest takes 3 bytes, the hub's entry 7 twice over, and each other entry 5 and its name.
  for name in ["a".repeat(292), "b".repeat(291), "c".repeat(290), "d".repeat(290)] {
    var peer = Node.new(Name.of(name) else panic("an empty name"), 1)
    exchange(edit hub, edit peer)
  }

  expect hub.start_exchange().size == 1200
}

test "a publisher that's too busy to keep up with doesn't shut out a quiet one" {
  var busy = Node.new("busy", 1, budget: 105), quiet = Node.new("quiet", 1, budget: 105)
  var reader = Node.new("reader", 1, budget: 105)
  quiet.set("motto", "slow and steady wins the race")
  exchange(edit busy, edit quiet)
  for round in 0..200 {
    for key in 0..50 { busy.set("{key}", "{round}") }
    exchange(edit reader, edit busy)
  }

  expect reader.facts("quiet") == quiet.facts("quiet")
}

test "other traffic is refused" {
  var ann = Node.new("ann", 1)
  expect ann.receive(each("", "GET / HTTP/1.1")) fails :malformed
}

// The order in which a new node passes on the same twelve publishers, which are equally far behind.
fn relay_order(name: Name, generation: Int) -> List<Name> {
  var relay = Node.new(name, generation), reader = Node.new("reader", 1)
  for index in 0..12 {
    var publisher = Node.new("publisher {index}", 1)
    publisher.set("zone", "east")
    _ = relay.receive(publisher.receive(reader.start_exchange()).replies[0])
  }

  changes = exchange(edit reader, edit relay)
  changes.filter(change => change.event is :set(_, _)).map(change => change.publisher)
}

test "each run of each node breaks ties in its own way, and does so repeatably" {
  order = relay_order("ann", 1)
  expect order.size == 12 and order == relay_order("ann", 1)
  expect order != relay_order("bob", 1)
  expect order != relay_order("ann", 2)
}

test "what failures say" {
  expect "{TooLarge { needed_budget: 96 }}" == "that needs a gossip budget of at least 96 bytes"
  expect "{HasLeft {}}" == "this node has left its cluster"
  expect "{NotDown {}}" == "this node doesn't hold that member as down"
  expect "{Refusal.malformed}" == "that isn't a gossip message"
  expect "{Refusal.name_too_long(TooLarge { needed_budget: 117 })}"
    == "a publisher's name is too long: that needs a gossip budget of at least 117 bytes"
  expect "{Refusal.superseded(50)}" == "another run with this node's name has used generation 50"
  expect "{Refusal.removed(2)}" == "this node was removed, and needs a generation above 2"
}
