// Clusters of a real size, under the conditions of the README's tables.
import gossip { Name, Node }
import ../bench/crowd { Crowd }
import ../bench/exchange { exchange }

// Ticks every node, and returns the name in each report of a member that's down.
fn tick_all(edit crowd: Crowd) -> List<Name> {
  var down = List<Name>()
  for edit node in crowd.nodes { down.append(node.tick().map(change => change.publisher)) }
  down
}

// A crowd, and how many of its messages have named a member that's called a guest.
type Party { crowd: Crowd, mentions_of_guests: Int = 0 }

fn Party.expect_within(edit self, rounds: Int, holds: fn(Node) -> Bool) {
  for _ in 0..rounds {
    if @crowd.nodes.all(holds) { return }
    @crowd.watch_round((message, _) => {
      if message.contains("guest") { @mentions_of_guests += 1 }
    })
  }

  expect @crowd.nodes.all(holds)
}

test "1,000 members that have come and gone take no room, and don't slow a new fact" {
  var party = Party { crowd: Crowd { ..Crowd.new(30, seed: 1), loss: 0.0 } }
  for batch in 0..20 {
    for index in 0..50 {
      var guest = Node.new("guest-{batch}-{index}", 1)
      guest.set("zone", "west")
      party.crowd.nodes.push(guest)
    }

    party.expect_within(30, node => node.publishers().size == 80)
    var guests = party.crowd.nodes.split_off(30)
    for index, edit guest in guests {
      guest.leave()
      exchange(edit guest, edit party.crowd.nodes[index % 30])
    }

    party.expect_within(30, node => node.publishers().size == 30)
  }

  expect replace(edit party.mentions_of_guests, 0) > 0
  for index in 0..30 {
    publisher = copy party.crowd.nodes[index].name()
    party.crowd.nodes[index].set("news", "yes")
    party.expect_within(10, node => node.get(publisher, "news") == "yes")
  }

  party.crowd.nodes.push(Node.new("newcomer", 1))
  party.expect_within(10, node => node.publishers().size == 31)
  expect party.mentions_of_guests == 0
}

test "100 nodes on a lossy network raise no false alarm, and all notice one that stops" {
  set_time_limit(120s)
  var crowd = Crowd.new(100, seed: 1)
  expect crowd.nodes[0].name().size == 21
  for _ in 0..200 {
    expect tick_all(edit crowd).is_empty()
    crowd.run_round()
  }

  stopped = crowd.nodes.remove(37)
  var reports = List<Name>()
  for _ in 0..120 {
    reports.append(tick_all(edit crowd))
    crowd.run_round()
  }

  expect reports.size == 99 and reports.all(name => name == stopped.name())
  running = crowd.nodes.map(node => Name(node.name()))
  expect crowd.nodes.all(node => node.up_members() == running and node.publishers().size == 100)
}

test "30 nodes that raise their patience as 70 more start raise no false alarm" {
  set_time_limit(120s)
  var crowd = Crowd.new(30, seed: 1, patience: 20)
  for round in 0..250 {
    if round == 50 {
      for edit node in crowd.nodes { expect node.set_patience(60).is_empty() }
      crowd.grow_to(100, patience: 60)
    }

    expect tick_all(edit crowd).is_empty()
    crowd.run_round()
  }

  for node in crowd.nodes {
    expect node.up_members().size == 100
    expect crowd.nodes[..30].all(
      first => node.position(first.name())?.generation == crowd.generation
    )
  }
}

test "the README's patience raises no false alarm as 30 nodes grow to 200 and shrink back" {
  set_time_limit(120s)
  var crowd = Crowd.new(30, seed: 1)
  for round in 0..300 {
    if round == 50 { crowd.grow_to(200, patience: 20) }
    if round == 150 {
      expect crowd.nodes.all(node => node.patience() == 120)
      for edit node in crowd.nodes[30..] { node.leave() }
    }

    if round == 180 { crowd.nodes.truncate(30) }
    for edit node in crowd.nodes {
      wanted = max(20, node.publishers().size * 3 / 5)
      expect node.set_patience(max(wanted, node.patience() - 1)).is_empty()
    }

    expect tick_all(edit crowd).is_empty()
    crowd.run_round()
  }

  expect crowd.nodes.all(node => node.patience() == 20 and node.up_members().size == 30)
}

test "a busy cluster soon knows of a quiet node's restart, and never reports it down" {
  set_time_limit(120s)
  (size, patience, rounds) = each((100, 60, 50), (30, 20, 15))
  var crowd = Crowd.new(size, seed: each(1..=3), patience), restart_reports = 0
  quiet = Name(crowd.nodes[0].name())
  for round in 0..70 + rounds {
    if round >= 40 {
      for edit node in crowd.nodes[1..] {
        for key in 0..10 { node.set("load-{key}", round.zero_pad(4)) }
      }
    }

    if round == 70 {
      crowd.nodes[0] = Node.new(quiet, crowd.generation + 1, patience: patience)
      crowd.nodes[0].set("address", "new")
    }

    expect not tick_all(edit crowd).has(quiet)
    crowd.watch_round((_, changes) => {
      restart_reports += changes.count(change => change.event is :restarted)
    })
  }

  expect restart_reports == size - 1
}
