// Names and facts that are too large for some node's budget. They must cost a node only what can't
// reach it.
import gossip { Name, Node, Position, TooLarge }
import ../bench/exchange { exchange, exchange_by }
import ./network { Network }

test "a budget has to have room for the node's name" {
  expect Node.new("ann", 1, budget: each(0, 95)) fails TooLarge { needed_budget: 96 }
  expect Node.new("ann", 1, budget: 96).name() == "ann"
}

test "the longest name that a node can list is accepted" {
  var ann = Node.new("ann", 1, budget: 117), long = Node.new("n".repeat(10), 1)
  exchange(edit ann, edit long)
  expect ann.publishers() == ["ann", "nnnnnnnnnn"]
}

test "a name that this node could never list is refused" {
  var ann = Node.new("ann", 1, budget: 116), long = Node.new("n".repeat(10), 1)
  expect exchange(edit ann, edit long) fails :name_too_long(TooLarge { needed_budget: 117 })
  expect ann.publishers() == ["ann"]
}

test "a name that's too long doesn't get in beside a short one, and is reported" {
  var ann = Node.new("ann", 1, budget: 116), bob = Node.new("bob", 1)
  var long = Node.new("n".repeat(10), 1)
  exchange(edit bob, edit long)

  // The one with a fact usually comes first in the message.
  if each(true, false) { bob.set("zone", "east") } else { long.set("zone", "east") }
  exchange(edit bob, edit long)
  received = ann.receive(bob.receive(ann.start_exchange()).replies[0])
  expect received.skipped == ["nnnnnnnnnn"]
  expect ann.publishers() == ["ann", "bob"] and ann.facts("bob") == bob.facts("bob")

  // Now it's all that bob has left to send.
  expect exchange(edit ann, edit bob) fails :name_too_long(TooLarge { needed_budget: 117 })
  expect ann.publishers() == ["ann", "bob"]
}

test "of two names that are too long, a refusal gives the lesser need, and both are skipped" {
  var net = Network.of(["bob", "nnnnnnnnnnnn", "ééééé"])
  net.start("ann", budget: 96)
  net.talk("ann", "bob")
  net.talk("bob", "nnnnnnnnnnnn")
  net.talk("bob", "ééééé")
  net.exchange("ann", "bob")
  expect net.take_refusals("ann") == [:name_too_long(TooLarge { needed_budget: 117 })]

  net.nodes["bob"].set("k", "v")
  replies = net.deliver(net.nodes["ann"].start_exchange(), "bob")
  expect net.nodes["ann"].receive(replies[0]).skipped.sorted() == ["nnnnnnnnnnnn", "ééééé"]
  expect net.nodes["ann"].get("bob", "k") == "v"
}

test "a name that's too long doesn't stop a node from learning of the others" {
  var small = Node.new("small", 1, budget: 150), hub = Node.new("hub", 1)
  var long = Node.new("worker-17.eu-west-1.compute.internal", 1)
  exchange(edit hub, edit long)
  hub.set("address", "10.0.0.1")
  exchange(edit small, edit hub)
  expect small.get("hub", "address") == "10.0.0.1"
}

test "a skipped publisher whose facts would fill every message doesn't shut out the others" {
  var small = Node.new("small", 1, budget: 116), hub = Node.new("hub", 1)
  var long = Node.new("n".repeat(10), 1)
  for key in 0..300 { long.set("{key}", "") }
  for _ in 0..3 { exchange(edit hub, edit long) }
  hub.set("address", "10.0.0.1")
  for _ in 0..200 {
    _ = small.receive(hub.receive(small.start_exchange()).replies[0]) catch :name_too_long(_) {
      continue
    }
  }

  expect small.get("hub", "address") == "10.0.0.1"
}

test "a node with a smaller budget relays only up to a fact that's too large for it" {
  var ann = Node.new("ann", 1), bob = Node.new("bob", 1, budget: 116), cy = Node.new("cy", 1)
  ann.set("zone", "east")
  ann.set("certificate", "x".repeat(100))
  ann.set("load", "low")
  exchange(edit bob, edit ann)
  exchange(edit cy, edit bob)
  expect bob.facts("ann") == ann.facts("ann")
  expect cy.position("ann") == Position { generation: 1, version: 1 }

  exchange(edit cy, edit ann)
  expect cy.facts("ann") == ann.facts("ann")
}

// The rest of this file runs a line of nodes with any mix of names, budgets and facts.

// This takes the most bytes that a number can, which leaves a digest no room to spare.
const generation = Int.max_value()

table NameSize | bytes: Int {
  short        | 1
  medium       | 12
  long         | 60
}

type Budget = least | small | default

// A tiny fact fits wherever its publisher's name does. A large one needs the default budget.
type Fact = tiny | large

type Facts = List<Fact> where it.size <= 8
type Member { name_size: NameSize, budget: Budget, facts: Facts }
type Line = List<Member> where 2 <= it.size <= 5

fn least_budget(name: Str) -> Int { 87 + 3 * name.size }

fn Member.start(self, index: Size) -> Node {
  name = Name.of("{index}".repeat(@name_size.bytes)) else panic("an empty name")
  var node = Node.new(name, generation, match @budget {
    :least => least_budget(name)
    :small => max(150, least_budget(name))
    :default => gossip.default_budget
  })

  for key, fact in @facts {
    node.set("{key}", if fact is :large and @budget is :default { "v".repeat(300) } else { "v" })
  }

  node
}

// What the reader should learn of the publisher, by way of the nodes between them.
fn reachable(line: [Node], reader: Size, publisher: Size) -> Map<Text, Text>? {
  name = line[publisher].name()
  path = line[min(reader, publisher)..=max(reader, publisher)]
  if path.any(node => node.budget < least_budget(name)) { return none }

  relays = if path.size > 2 { path[1..path.size - 1] } else { [] }
  var facts = Map<Text, Text>()
  for key, value in try line[publisher].facts(name) {
    if relays.any(relay => relay.budget < value.size) { break }
    facts[key] = value
  }

  facts
}

fn has_settled(line: [Node]) -> Bool {
  for reader, node in line {
    for publisher, source in line {
      if node.facts(source.name()) != reachable(line, reader, publisher) { return false }
    }
  }

  true
}

// A refused message is dropped, and the rest of the exchange goes on.
fn replies_to(message: [u8], edit receiver: Node) -> List<List<u8>> {
  received = receiver.receive(message) catch :name_too_long(_) { return [] }
  received.replies
}

test "whatever the budgets, each node learns all that can reach it" (members: Line) {
  var line = List.filled_by(members.size, index => members[index].start(index))
  for _ in 0..2000 {
    if has_settled(line) { break }
    for index in 1..line.size {
      exchange_by(edit line[index], edit line[index - 1], replies_to)
    }
  }

  expect has_settled(line)
}
