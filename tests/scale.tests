// Clusters of a real size, in which each node starts one exchange a round with a random peer.
import gossip { Generation, Name, Node, Patience }
import random { Rng }
import ./network { usual_generation }

type Crowd {
  nodes: List<Node>,
  rng: Rng,
  loss: F64 = 0.0,
  generation: Generation = 1,
  restart_reports: Int = 0,
  mentions_of_guests: Int = 0,  // How many messages have named a member that's called a guest.
}

fn Crowd.new(
  size: Size,
  facts_each: Size,
  seed: Int,
  patience: Patience = gossip.default_patience,
) -> Crowd {
  var crowd = Crowd { nodes: [], rng: random.new(seed) }
  crowd.grow_to(size, facts_each, patience)
  crowd
}

fn Crowd.grow_to(edit self, size: Size, facts_each: Size, patience: Patience) {
  while @nodes.size < size {
    var node =
      Node.new("node-{@nodes.size.zero_pad(4)}.example.com", @generation, patience: patience)
    for index in 0..facts_each { node.set("key-{index}", "value-{index}") }
    @nodes.push(node)
  }
}

fn Crowd.send(edit self, message: [u8], sender: Int, receiver: Int) {
  expect message.size <= gossip.default_budget
  if message.contains("guest") { @mentions_of_guests += 1 }
  if @rng.chance(@loss) { return }

  received = @nodes[receiver].receive(message)
  @restart_reports += received.changes.count(change => change.event is :restarted)

  // allow(may-not-terminate): an exchange is at most three messages deep.
  for reply in received.replies { @send(reply, receiver, sender) }
}

fn Crowd.open_exchange(edit self, opener: Int) {
  peer = (opener + 1 + @rng.below(@nodes.size - 1)) % @nodes.size
  @send(@nodes[opener].start_exchange(), opener, peer)
}

fn Crowd.run_round(edit self) {
  for opener in 0..@nodes.size { @open_exchange(opener) }
}

fn Crowd.expect_within(edit self, rounds: Int, holds: fn(Node) -> Bool) {
  for _ in 0..rounds {
    if @nodes.all(holds) { return }
    @run_round()
  }

  expect @nodes.all(holds)
}

// Returns the name in each report of a member that's down.
fn Crowd.tick(edit self) -> List<Name> {
  var down = List<Name>()
  for edit node in @nodes { down.append(node.tick().map(change => change.publisher)) }
  down
}

test "1,000 members that have come and gone take no room, and don't slow a new fact" {
  var crowd = Crowd.new(30, facts_each: 1, seed: 1)
  for batch in 0..20 {
    for index in 0..50 {
      var guest = Node.new("guest-{batch}-{index}", 1)
      guest.set("zone", "west")
      crowd.nodes.push(guest)
    }

    crowd.expect_within(30, node => node.publishers().size == 80)
    for edit guest in crowd.nodes[30..] { guest.leave() }
    for guest in 30..80 {
      crowd.send(crowd.nodes[guest].start_exchange(), guest, guest % 30)
    }

    crowd.nodes.truncate(30)
    crowd.expect_within(30, node => node.publishers().size == 30)
  }

  expect replace(edit crowd.mentions_of_guests, 0) > 0
  for index in 0..30 {
    publisher = copy crowd.nodes[index].name()
    crowd.nodes[index].set("news", "yes")
    crowd.expect_within(10, node => node.get(publisher, "news") == "yes")
  }

  crowd.nodes.push(Node.new("newcomer", 1))
  crowd.expect_within(10, node => node.publishers().size == 31)
  expect crowd.mentions_of_guests == 0
}

test "100 nodes on a lossy network raise no false alarm, and all notice one that stops" {
  set_time_limit(120s)
  var crowd = Crowd { ..Crowd.new(100, facts_each: 5, seed: 1), loss: 0.1 }
  expect crowd.nodes[0].name().size == 21
  for _ in 0..200 {
    expect crowd.tick().is_empty()
    crowd.run_round()
  }

  stopped = crowd.nodes.remove(37)
  var reports = List<Name>()
  for _ in 0..120 {
    reports.append(crowd.tick())
    crowd.run_round()
  }

  expect reports.size == 99 and reports.all(name => name == stopped.name())
  running = crowd.nodes.map(node => Name(node.name()))
  expect crowd.nodes.all(node => node.up_members() == running and node.publishers().size == 100)
}

test "30 nodes that raise their patience as 70 more start raise no false alarm" {
  set_time_limit(120s)
  var crowd = Crowd { ..Crowd.new(30, facts_each: 5, seed: 1, patience: 20), loss: 0.1 }
  for round in 0..250 {
    if round == 50 {
      for edit node in crowd.nodes { expect node.set_patience(60).is_empty() }
      crowd.grow_to(100, facts_each: 5, patience: 60)
    }

    expect crowd.tick().is_empty()
    crowd.run_round()
  }

  for node in crowd.nodes {
    expect node.up_members().size == 100
    expect crowd.nodes[..30].all(first => node.position(first.name())?.generation == 1)
  }
}

test "the README's patience raises no false alarm as 30 nodes grow to 200 and shrink back" {
  set_time_limit(120s)
  var crowd = Crowd { ..Crowd.new(30, facts_each: 5, seed: 1), loss: 0.1 }
  for round in 0..300 {
    if round == 50 { crowd.grow_to(200, facts_each: 5, patience: 20) }
    if round == 150 {
      expect crowd.nodes.all(node => node.patience() == 120)
      for edit node in crowd.nodes[30..] { node.leave() }
    }

    if round == 180 { crowd.nodes.truncate(30) }
    for edit node in crowd.nodes {
      wanted = max(20, node.publishers().size * 3 / 5)
      expect node.set_patience(max(wanted, node.patience() - 1)).is_empty()
    }

    expect crowd.tick().is_empty()
    crowd.run_round()
  }

  expect crowd.nodes.all(node => node.patience() == 20 and node.up_members().size == 30)
}

test "a busy cluster soon knows of a quiet node's restart, and never reports it down" {
  set_time_limit(120s)
  (size, patience, rounds) = each((100, 60, 50), (30, 20, 15))
  rng = random.new(each(1..=3))
  var crowd = Crowd { nodes: [], rng, loss: 0.1, generation: usual_generation }
  crowd.grow_to(size, facts_each: 5, patience)
  quiet = Name(crowd.nodes[0].name())
  for round in 0..70 + rounds {
    if round >= 40 {
      for edit node in crowd.nodes[1..] {
        for key in 0..10 { node.set("load-{key}", round.zero_pad(4)) }
      }
    }

    if round == 70 {
      crowd.nodes[0] = Node.new(quiet, usual_generation + 1, patience: patience)
      crowd.nodes[0].set("address", "new")
    }

    expect not crowd.tick().has(quiet)
    crowd.run_round()
  }

  expect crowd.restart_reports == size - 1
}
