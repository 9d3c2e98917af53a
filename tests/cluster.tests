// Runs a cluster on a network that loses, repeats, delays and misdelivers messages. After each
// step, the rules in NOTES.md are checked against a full history of what everyone has published.
import gossip { Change, Name, Node, Position }
import random { Rng }
import ./helpers { exchange }

// With the smallest budget, a digest has room for only four of these.
const names: List<Name> = ["alder", "birch", "cedar", "hazel", "larch", "maple"]
const budgets = [102, 150, 1200]
const first_generation = 1 << 60

type Facts = Map<Text, Text>

type Write { key: Text, value: Text? }

type Member {
  node: Node,
  runs: List<List<Write>>,  // Every write of each generation. The first of each has version 1.
  mirror: Map<Text, Facts> = Map(),  // Others' facts, going only by the reported changes.
}

type Packet { sender: Size, receiver: Size, bytes: List<u8> }

type Cluster { budget: Size, members: List<Member>, sent: List<Packet> = [] }

fn Cluster.new(budget: Size) -> Cluster {
  members = names.map(name => Member { node: Node.new(name, first_generation, budget), runs: [[]] })
  Cluster { budget, members }
}

fn replay(writes: [Write]) -> Facts {
  var facts = Facts()
  for write in writes {
    if write.value is some(value) { facts[write.key] = value } else { facts.swap_remove(write.key) }
  }

  facts
}

fn Member.true_facts(self) -> Facts { replay(@runs[@runs.size - 1]) }

fn Member.write(edit self, key: Str, value: Str?) {
  if value is some(text) { @node.set(key, text) } else { @node.delete(key) }
  if @true_facts().get(key) != value { @runs[@runs.size - 1].push(Write { key, value }) }
}

fn Cluster.restart(edit self, index: Size) {
  edit member = @members[index]
  member.node = Node.new(names[index], first_generation + member.runs.size, @budget)
  member.runs.push([])
  member.mirror.clear()
}

fn Cluster.send(edit self, take packet: Packet) {
  expect packet.bytes.size <= @budget
  @sent.push(packet)
}

fn Cluster.deliver(edit self, packet: Packet) {
  edit member = @members[packet.receiver]
  before = copy member.node
  received = member.node.receive(packet.bytes)
  for change in received.changes { follow(edit member.mirror, change) }

  for bytes in received.replies {
    @send(Packet { sender: packet.receiver, receiver: packet.sender, bytes })
  }

  reader = @members[packet.receiver]
  expect reader.node.facts(reader.node.name()) == reader.true_facts()
  for index, name in names {
    if index == packet.receiver { continue }
    expect reader.node.facts(name) == reader.mirror.get(name)
    expect_progress(before, reader.node, name, received.changes)
    expect_no_gap(reader.node, @members[index])
  }
}

// Each change has to be news.
fn follow(edit mirror: Map<Text, Facts>, change: Change) {
  match change.event {
    :joined => expect mirror.put(change.publisher, Facts()) is none
    :restarted => expect mirror.has(change.publisher)
    :set(key, value) => expect mirror[change.publisher].put(key, value) != value
    :deleted(key) => expect mirror[change.publisher].swap_remove(key) is not none
    :down | :up | :left => panic("nobody has ticked")
  }
}

// A position never goes back, and a new generation is always reported.
fn expect_progress(before: Node, after: Node, publisher: Name, changes: [Change]) {
  earlier = before.position(publisher) else return
  later = after.position(publisher) else panic("a publisher was forgotten")
  expect (later.generation, later.version) >= (earlier.generation, earlier.version)
  expect changes.has(Change { publisher, event: :restarted })
    == (later.generation > earlier.generation)
}

fn expect_no_gap(reader: Node, publisher: Member) {
  name = publisher.node.name()
  claimed = reader.position(name) else return
  writes = publisher.runs[claimed.generation - first_generation]
  for index, write in writes[..claimed.version] {
    is_current = writes[index + 1..].all(later => later.key != write.key)
    if is_current { expect reader.get(name, write.key) == write.value }
  }

  // Nor does it hold anything that wasn't published in the generation that it claims.
  for key, value in reader.facts(name) else panic("a position without facts") {
    expect writes[..claimed.version].has(Write { key, value })
  }
}

fn Cluster.take_random_step(edit self, edit rng: Rng) {
  first = rng.below(names.size)
  second = rng.below(names.size)
  key = "{rng.below(8)}"
  match rng.below(100) {
    0 => @restart(first)
    1..=20 => @members[first].write(key, "{rng.below(10)}".repeat(rng.below(12)))
    21..=26 => @members[first].write(key, none)
    27..=84 if not @sent.is_empty() => {
      recent = @sent.last_items(4)
      @deliver(copy recent[rng.below(recent.size)])
    }
    // Any message that was ever sent may turn up anywhere.
    85..=90 if not @sent.is_empty() =>
      @deliver(Packet { ..@sent[rng.below(@sent.size)], receiver: second })
    else => {
      bytes = @members[first].node.start_exchange()
      @send(Packet { sender: first, receiver: second, bytes })
    }
  }
}

fn Cluster.has_converged(self) -> Bool {
  @members.all(publisher => {
    facts = publisher.true_facts()
    @members.all(reader => reader.node.facts(publisher.node.name()) == facts)
  })
}

test "the rules hold on a bad network, and everyone agrees once it heals" {
  var cluster = Cluster.new(each(budgets)), rng = random.new(each(0..20))
  for _ in 0..1500 { cluster.take_random_step(edit rng) }

  // Each node now talks only to its neighbors in a line, so most facts have to be relayed.
  for _ in 0..100 {
    for index in 1..names.size {
      exchange(edit cluster.members[index - 1].node, edit cluster.members[index].node)
    }
  }

  expect cluster.has_converged()
}
