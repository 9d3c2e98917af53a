// Runs a cluster on a network that loses, repeats, delays and misdelivers messages. After each
// step, the rules in NOTES.md are checked against a full history of what everyone has published.
import gossip { Change, Name, Node, Patience, Position }
import random { Rng }
import ../bench/exchange { exchange }
import ./judge { Judge }

// With the smallest budget, a digest has room for only four of these.
const names: List<Name> = ["alder", "birch", "cedar", "hazel", "larch", "maple"]
const everyone = [0, 1, 2, 3, 4, 5]
const budgets = [102, 150, 1200]
const first_generation = 1 << 60
const first_patience = 3

type Facts = Map<Text, Text>

type Write { key: Text, value: Text? }

type Member {
  node: Node,
  runs: List<List<Write>>,  // Every write of each generation. The first of each has version 1.
  mirror: Map<Text, Facts> = Map(),  // Others' facts, going only by the reported changes.
  up: Set<Name> = Set(),  // The same for which others are up.
  judge: Judge,
  has_left: Bool = false,
  was_removed: Bool = false,
}

type Packet { sender: Size, receiver: Size, bytes: List<u8> }

type Cluster { budget: Size, members: List<Member>, sent: List<Packet> = [] }

fn Cluster.new(budget: Size) -> Cluster {
  members = names.map(name => Member.start(name, budget, earlier_runs: []))
  Cluster { budget, members }
}

fn Member.start(name: Name, budget: Size, earlier_runs: List<List<Write>>) -> Member {
  node = Node.new(name, first_generation + earlier_runs.size, budget, first_patience)
  Member { node, runs: earlier_runs + [List<Write>()], judge: Judge.new(name, first_patience) }
}

fn Member.generation(self) -> Int { first_generation + @runs.size - 1 }

fn replay(writes: [Write]) -> Facts {
  var facts = Facts()
  for write in writes {
    if write.value is some(value) { facts[write.key] = value } else { facts.swap_remove(write.key) }
  }

  facts
}

fn Member.true_facts(self) -> Facts { replay(@runs[@runs.size - 1]) }

fn Member.write(edit self, key: Str, value: Str?) {
  if @has_left and value is some(refused) {
    expect @node.set(key, refused) fails gossip.HasLeft {}
    return
  }

  if value is some(text) { @node.set(key, text) } else { @node.delete(key) }
  if @true_facts().get(key) != value { @runs[@runs.size - 1].push(Write { key, value }) }
}

fn Cluster.restart(edit self, index: Size) {
  @members[index] = Member.start(names[index], @budget, @members[index].runs)
}

fn Member.tick(edit self) {
  @judge.tick()
  changes = @node.tick()
  expect changes.map(change => change.publisher).is_sorted()
  @follow(changes)
}

fn Member.set_patience(edit self, patience: Patience) {
  @judge.patience = patience
  changes = @node.set_patience(patience)
  expect changes.map(change => change.publisher).is_sorted()
  @follow(changes)
}

fn Member.leave(edit self) {
  @node.leave()
  @has_left = true
}

fn Cluster.remove(edit self, remover: Size, target: Size) {
  name = names[target]
  edit member = @members[remover]
  if member.judge.is_up(name) != false {
    expect member.node.remove(name) fails gossip.NotDown {}
    return
  }

  generation = member.node.position(name)?.generation else panic("a down member isn't held")
  member.judge.end(name, generation)
  changes = member.node.remove(name)
  member.follow(changes)
  if generation == @members[target].generation() { @members[target].was_removed = true }
}

fn Cluster.send(edit self, take packet: Packet) {
  expect packet.bytes.size <= @budget
  @members[packet.sender].judge.expect_true_beats(packet.bytes)
  @sent.push(packet)
}

fn Cluster.deliver(edit self, packet: Packet) {
  edit member = @members[packet.receiver]
  before = copy member.node
  received = member.node.receive(packet.bytes) catch :removed(generation) {
    expect member.was_removed and not member.has_left and generation == member.generation()
    return
  }

  member.judge.receive(packet.bytes)
  member.follow(received.changes)

  for bytes in received.replies {
    @send(Packet { sender: packet.receiver, receiver: packet.sender, bytes })
  }

  reader = @members[packet.receiver]
  expect reader.node.facts(reader.node.name()) == reader.true_facts()
  for index, name in names {
    if index == packet.receiver { continue }
    expect_progress(before, reader.node, name, received.changes)
    expect_no_gap(reader.node, @members[index])
  }
}

// Each change has to make a difference, and together they have to give what the node and its judge
// now say.
fn Member.follow(edit self, changes: [Change]) {
  var departed = Map<Text, Facts>()
  for change in changes {
    name = change.publisher
    match change.event {
      :joined => expect @mirror.put(name, Facts()) is none
      :restarted => expect @mirror.has(name)
      :set(key, value) => expect @mirror[name].put(key, value) != value
      :deleted(key) if @mirror.has(name) => expect @mirror[name].swap_remove(key) is not none
      :deleted(key) => expect departed[name].swap_remove(key) is not none
      :down => expect @up.has(name)
      :up => expect @mirror.has(name) and not @up.has(name)
      :left => departed[name] = @mirror.swap_remove(name) else panic("a stranger left")
    }

    if change.event is :joined | :restarted | :up { @up.add(name) }
    if change.event is :down | :left { @up.swap_remove(name) }
  }

  expect departed.all((_, facts) => facts.is_empty())
  expect @node.patience() == @judge.patience
  expect @node.publishers() == names.filter(name => @judge.is_up(name) is not none)
  expect @node.up_members() == names.filter(name => @judge.is_up(name) == true)
  for name in names {
    if name == @node.name() { continue }
    expect @node.facts(name) == @mirror.get(name) and @up.has(name) == (@judge.is_up(name) == true)
  }
}

// A position never goes back, and a new generation is always reported.
fn expect_progress(before: Node, after: Node, publisher: Name, changes: [Change]) {
  earlier = before.position(publisher) else return
  if changes.has(Change { publisher, event: :left }) {
    if after.position(publisher) is some(rejoined) {
      expect rejoined.generation > earlier.generation
    }

    return
  }

  later = after.position(publisher) else panic("a publisher was forgotten")
  expect (later.generation, later.version) >= (earlier.generation, earlier.version)
  expect changes.has(Change { publisher, event: :restarted })
    == (later.generation > earlier.generation)
}

fn expect_no_gap(reader: Node, publisher: Member) {
  name = publisher.node.name()
  claimed = reader.position(name) else return
  writes = publisher.runs[claimed.generation - first_generation]
  for index, write in writes[..claimed.version] {
    is_current = writes[index + 1..].all(later => later.key != write.key)
    if is_current { expect reader.get(name, write.key) == write.value }
  }

  // Nor does it hold anything that wasn't published in the generation that it claims.
  for key, value in reader.facts(name) else panic("a position without facts") {
    expect writes[..claimed.version].has(Write { key, value })
  }
}

fn Cluster.take_random_step(edit self, edit rng: Rng) {
  first = rng.below(names.size)
  second = rng.below(names.size)
  key = "{rng.below(8)}"
  match rng.below(100) {
    0 => @restart(first)
    1..=20 => @members[first].write(key, "{rng.below(10)}".repeat(rng.below(12)))
    21..=26 => @members[first].write(key, none)
    27..=84 if not @sent.is_empty() => {
      recent = @sent.last_items(4)
      @deliver(copy recent[rng.below(recent.size)])
    }
    // Any message that was ever sent may turn up anywhere.
    85..=90 if not @sent.is_empty() =>
      @deliver(Packet { ..@sent[rng.below(@sent.size)], receiver: second })
    else => {
      bytes = @members[first].node.start_exchange()
      @send(Packet { sender: first, receiver: second, bytes })
    }
  }
}

fn Cluster.take_membership_step(edit self, edit rng: Rng) {
  (first, second) = (rng.below(names.size), rng.below(names.size))
  match rng.below(50) {
    0 => @members[first].leave()
    1..=6 => @remove(first, second)
    else => @members[first].tick()
  }
}

// Each of these nodes talks only to its neighbors in a line, so most facts have to be relayed.
fn Cluster.heal(edit self, line: [Int]) {
  for _ in 0..100 {
    for index in 1..line.size {
      @members.edit_two(line[index - 1], line[index], (opener, peer) => {
        _ = exchange(edit opener.node, edit peer.node)
      })
    }
  }
}

fn Cluster.has_converged(self) -> Bool {
  @members.all(publisher => {
    facts = publisher.true_facts()
    @members.all(reader => reader.node.facts(publisher.node.name()) == facts)
  })
}

test "the rules hold on a bad network, and everyone agrees once it heals" {
  var cluster = Cluster.new(each(budgets)), rng = random.new(each(0..20))
  for _ in 0..1500 { cluster.take_random_step(edit rng) }

  cluster.heal(everyone)
  expect cluster.has_converged()
}

test "the rules hold as members tick, leave and are removed, and each known end spreads" {
  var cluster = Cluster.new(each(budgets)), rng = random.new(each(0..20))
  patience_varies = each(false, true)
  for _ in 0..1500 {
    cluster.take_random_step(edit rng)
    if rng.below(8) == 0 { cluster.take_membership_step(edit rng) }
    if patience_varies and rng.below(16) == 0 {
      cluster.members[rng.below(names.size)].set_patience(1 + rng.below(8))
    }
  }

  staying =
    everyone.filter(at => not (cluster.members[at].has_left or cluster.members[at].was_removed))
  cluster.heal(staying)
  for reader in staying {
    for name in names {
      held = cluster.members[reader].node.position(name) else continue
      expect not staying.any(at => cluster.members[at].judge.knows_ended(name, held.generation))
    }
  }

  for index in everyone {
    if not staying.has(index) { cluster.restart(index) }
  }

  cluster.heal(everyone)
  expect cluster.has_converged()
}
