// Runs a line of nodes whose budgets differ, so that some names and facts are too large for some of
// them. That must cost a node only what can't reach it.
import gossip { Name, Node }

// This takes the most bytes that a number can, which leaves a digest no room to spare.
const generation = Int.max_value()

table NameSize | bytes: Int {
  short        | 1
  medium       | 12
  long         | 60
}

type Budget = least | small | default

// A tiny fact fits wherever its publisher's name does. A large one needs the default budget.
type Fact = tiny | large

type Facts = List<Fact> where it.size <= 8
type Member { name_size: NameSize, budget: Budget, facts: Facts }
type Line = List<Member> where 2 <= it.size <= 5

fn least_budget(name: Str) -> Int { 87 + 3 * name.size }

fn Member.start(self, index: Size) -> Node {
  name = Name.of("{index}".repeat(@name_size.bytes)) else panic("an empty name")
  var node = Node.new(name, generation, match @budget {
    :least => least_budget(name)
    :small => max(150, least_budget(name))
    :default => gossip.default_budget
  })

  for key, fact in @facts {
    node.set("{key}", if fact is :large and @budget is :default { "v".repeat(300) } else { "v" })
  }

  node
}

// What the reader should learn of the publisher, by way of the nodes between them.
fn reachable(line: [Node], reader: Size, publisher: Size) -> Map<Text, Text>? {
  name = line[publisher].name()
  path = line[min(reader, publisher)..=max(reader, publisher)]
  if path.any(node => node.budget < least_budget(name)) { return none }

  relays = if path.size > 2 { path[1..path.size - 1] } else { [] }
  var facts = Map<Text, Text>()
  for key, value in try line[publisher].facts(name) {
    if relays.any(relay => relay.budget < value.size) { break }
    facts[key] = value
  }

  facts
}

fn has_settled(line: [Node]) -> Bool {
  for reader, node in line {
    for publisher, source in line {
      if node.facts(source.name()) != reachable(line, reader, publisher) { return false }
    }
  }

  true
}

// A refused message is dropped, and the rest of the exchange goes on.
fn deliver(message: [u8], edit sender: Node, edit receiver: Node) {
  expect message.size <= sender.budget
  received = receiver.receive(message) catch :name_too_long(_) { return }

  // allow(may-not-terminate): an exchange is at most three messages deep.
  for reply in received.replies { deliver(reply, edit receiver, edit sender) }
}

test "whatever the budgets, each node learns all that can reach it" (members: Line) {
  var line = List.filled_by(members.size, index => members[index].start(index))
  for _ in 0..2000 {
    if has_settled(line) { break }
    for index in 1..line.size {
      deliver(line[index].start_exchange(), edit line[index], edit line[index - 1])
    }
  }

  expect has_settled(line)
}
