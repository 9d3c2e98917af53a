// What a run is told when its peer knows of a later one with the same name.
import gossip { Generation, Name, Node, Refusal }
import ../bench/exchange { exchange }
import ./network { Network, usual_generation }

test "a node that restarts without raising its generation is told so, and can recover" {
  var ann = Node.new("ann", 50), bob = Node.new("bob", 1)
  ann.set("zone", "east")
  exchange(edit ann, edit bob)

  ann = Node.new("ann", each(49, 50))
  expect ann.receive(bob.start_exchange()) fails :superseded(50)
  expect exchange(edit ann, edit bob) fails :superseded(50)
  expect ann.get("ann", "zone") is none

  ann = Node.new("ann", 51)
  ann.set("zone", "west")
  exchange(edit ann, edit bob)
  expect bob.get("ann", "zone") == "west"
}

test "a node is told of a later run with its name, even one with fewer updates" {
  var ann = Node.new("ann", 50), bob = Node.new("bob", 1)
  exchange(edit ann, edit bob)

  ann = Node.new("ann", 49)
  ann.set("zone", "east")
  expect ann.receive(bob.start_exchange()) fails :superseded(50)
}

// Each has a 21-byte name.
fn add_members(edit node: Node, count: Size) {
  for index in 0..count {
    var member = Node.new("node-{index.zero_pad(4)}.example.com", usual_generation)
    var stranger = Node.new("stranger", 1)
    _ = node.receive(member.receive(stranger.start_exchange()).replies[0])
  }
}

// The generation in each refusal that a node has made since this was last asked.
fn warnings(edit net: Network, name: Name) -> List<Generation> {
  net.take_refusals(name).map(refusal => {
    :removed(generation) | :superseded(generation) = refusal else panic("refused: {refusal}")
    generation
  })
}

// ann knows that cat's generation 100 left, and holds its generation 101.
fn after_leaving_and_restarting() -> Network {
  var net = Network.of(["ann"], usual_generation)
  net.start("cat", generation: 100)
  net.talk("cat", "ann")
  net.nodes["cat"].leave()
  net.talk("cat", "ann")

  net.start("cat", generation: 101)
  net.nodes["cat"].set("address", "old")
  net.tick("cat", times: 1000)
  net.talk("cat", "ann")
  net
}

test "starting above the generation in any refusal replaces the run that the peer holds" {
  var net = after_leaving_and_restarting()
  net.start("cat", generation: 5)
  net.exchange("cat", "ann")
  expect net.take_refusals("cat") == [:removed(101), :superseded(101)]
  expect net.nodes["ann"].position("cat")?.generation == 101

  net.start("cat", generation: 102)
  net.nodes["cat"].set("address", "new")
  net.talk("cat", "ann")
  expect net.reports["ann"].has("cat restarted") and net.nodes["ann"].get("cat", "address") == "new"
}

test "a large cluster gives the same generation, and the warning doesn't end that run" {
  var net = after_leaving_and_restarting()
  add_members(edit net.nodes["ann"], 200)
  later = copy net.nodes["cat"]
  net.start("cat", generation: 5)
  net.sent.clear()
  for round in 0..200 {
    if round < 100 { net.exchange("cat", "ann") } else { net.exchange("ann", "cat") }
    given = warnings(edit net, "cat")
    expect not given.is_empty() and given.all(generation => generation == 101)
  }

  net.nodes["cat"] = later
  net.replay("cat")
  expect net.take_refusals("cat").is_empty()
}

type MemberCount = Int where 0 <= it <= 40
type Budget = Int where 150 <= it <= 400  // The least is what the members' names need.

// What became of one of cat's runs, once ann held it.
type Fate = stopped | left | removed
type Fates = List<Fate> where 1 <= it.size <= 4

test "each refusal gives the latest run that the peer knows of, however full its messages are" (
  fates: Fates,
  budget: Budget,
  departed: MemberCount,
  ann_leaves: Bool,
) {
  var net = Network.of(["ann"], budget: budget)
  net.nodes["ann"].set("k", "v".repeat(budget - 49))
  add_members(edit net.nodes["ann"], departed)
  net.tick("ann", times: 3)
  for name in net.nodes["ann"].publishers()[1..] { net.remove("ann", name) }

  for index, fate in fates {
    net.start("cat", usual_generation + index)
    net.talk("cat", "ann")
    match fate {
      :stopped => {}
      :left => {
        net.nodes["cat"].leave()
        net.talk("cat", "ann")
      }
      :removed => {
        net.tick("ann", times: 3)
        net.remove("ann", "cat")
      }
    }
  }

  if ann_leaves { net.nodes["ann"].leave() }

  // This run is owed the end of every member that ann removed.
  net.start("cat", generation: 5)
  add_members(edit net.nodes["cat"], departed)
  net.talk("cat", "ann")
  net.talk("ann", "cat")
  given = warnings(edit net, "cat")
  expect given.size >= 6
    and given.all(generation => generation == usual_generation + fates.size - 1)
}

test "an old run refuses every digest of its successor's, and never the other way round" {
  var earlier = Node.new("ann", usual_generation), later = Node.new("ann", usual_generation + 1)
  add_members(edit later, 200)
  for _ in 0..100 {
    expect earlier.receive(later.start_exchange()) fails :superseded(1_800_000_000_001)
    expect later.receive(earlier.start_exchange()) succeeds
  }
}

type Small = Int where 0 <= it <= 2
type Run { generation: Small, version: Small }

fn Run.start(self, budget: Budget) -> Node {
  var node = Node.new("ann", @generation, budget)
  for key in 0..@version { node.set("{key}", "") }
  node
}

test "of two runs with one name, each refuses the other's digest just when that one is further on" (
  ours: Run,
  theirs: Run,
  members: MemberCount,
  budget: Budget,
  is_opening: Bool,
) {
  var receiver = ours.start(budget), sender = theirs.start(budget), bob = Node.new("bob", 1)
  add_members(edit sender, members)
  replies = sender.receive(bob.start_exchange()).replies
  digest = if is_opening { sender.start_exchange() } else { replies[replies.size - 1] }
  if (theirs.generation, theirs.version) > (ours.generation, ours.version) {
    expect receiver.receive(digest) fails :superseded(given) and given == theirs.generation
  } else {
    expect receiver.receive(digest) succeeds
  }
}
