import gossip { Change, Name, Node, Position }
import ../bench/exchange { exchange }
import ./network { Network }

test "a silent member goes down once and keeps its facts, and a heartbeat brings it up" {
  var net = Network.of(["ann", "bob"])
  net.nodes["bob"].set("zone", "east")
  net.talk("bob", "ann")
  net.clear_reports()
  for expected in ["", "", "bob down", ""] {
    net.tick("ann")
    expect net.take_reports("ann") == expected
  }

  expect net.nodes["ann"].up_members() == ["ann"] and net.nodes["ann"].get("bob", "zone") == "east"
  net.talk("bob", "ann")
  expect net.take_reports("ann") == "" and net.take_reports("bob") == ""

  net.tick("bob")
  net.talk("bob", "ann")
  expect net.take_reports("ann") == "bob up" and net.nodes["ann"].up_members() == ["ann", "bob"]
  expect net.nodes["ann"].position("bob") == Position { generation: 1, version: 1 }
}

test "heartbeats spread through a relay, and old ones count for nothing" {
  var net = Network.of(["ann", "bob", "cat"])
  net.talk("ann", "bob")
  net.talk("cat", "bob")
  net.talk("ann", "bob")
  expect net.nodes.all((_, node) => node.up_members() == ["ann", "bob", "cat"])
  net.clear_reports()
  for round in 1..=23 {
    net.tick("ann")
    net.tick("bob")
    if round <= 20 {
      net.tick("cat")
      net.talk("cat", "bob")
    }

    net.talk("bob", "ann")
    expected = if round == 23 { "cat down" } else { "" }
    expect net.take_reports("ann") == expected
      and net.take_reports("bob") == expected
      and net.take_reports("cat") == ""
  }

  for name in net.nodes.keys() {
    net.replay(name)
    expect net.take_reports(name) == ""
  }
}

test "members go down in order of name, and a node never does to itself" {
  var net = Network.of(["dan", "cat", "bob", "ann"])
  net.agree()
  net.tick("cat", times: 9)
  expect net.take_reports("cat") == "ann down; bob down; dan down"

  // Each node judges for itself.
  net.talk("cat", "bob")
  expect net.nodes["cat"].up_members() == ["cat"]
  expect net.nodes["bob"].up_members() == ["ann", "bob", "cat", "dan"]
}

test "the patience may be one tick, and is 60 by default" {
  patience = each(1, 60)
  var ann = if patience == 60 { Node.new("ann", 1) } else { Node.new("ann", 1, patience: patience) }
  var bob = Node.new("bob", 1)
  exchange(edit ann, edit bob)
  for _ in 1..patience { expect ann.tick().is_empty() }
  expect ann.tick() == [Change { publisher: "bob", event: :down }]
}

test "a new fact isn't a sign of life, and a down member's facts are relayed" {
  var net = Network.of(["ann", "bob"])
  net.agree()
  net.tick("ann", times: 3)
  net.nodes["bob"].set("zone", "east")
  net.talk("ann", "bob")
  expect net.take_reports("ann") == `bob down; bob set("zone", "east")`

  net.start("cat")
  net.talk("cat", "ann")
  expect net.nodes["cat"].get("bob", "zone") == "east"
  expect net.nodes["ann"].up_members() == ["ann", "cat"]
}

test "a heartbeat from before a member joined isn't a new one" {
  var net = Network.of(["ann", "bob"])
  net.tick("bob", times: 5)

  // bob's digest arrives before ann has heard of him.
  net.exchange("bob", "ann")
  net.tick("ann", times: 3)
  net.replay("ann")
  expect net.take_reports("ann") == "bob joined; bob down"
}

test "a restart makes a member up, and then only the new run's heartbeats count" {
  var net = Network.of(["ann", "bob"])
  net.tick("bob", times: 9)
  net.agree()
  net.tick("ann", times: 3)
  net.start("bob", generation: 2)
  net.talk("ann", "bob")
  expect net.take_reports("ann") == "bob down; bob restarted"
  expect net.nodes["ann"].up_members() == ["ann", "bob"]

  net.tick("ann", times: 2)
  net.replay("ann")
  expect net.take_reports("ann") == ""
  net.tick("ann")
  net.tick("bob")
  net.talk("ann", "bob")
  expect net.take_reports("ann") == "bob down; bob up"
}

test "a node's own heartbeat is in each of its digests, however few names fit" {
  names = List.filled_by(20, index => Name("node {index}"))
  var net = Network.of(names, budget: 108)
  net.agree()
  for _ in 0..50 {
    net.tick("node 0")
    net.tick("node 1")
    _ = net.deliver(net.nodes["node 1"].start_exchange(), "node 0")
  }

  expect not net.take_reports("node 0").contains("node 1 down")
  expect net.nodes["node 0"].up_members() == ["node 0", "node 1"]
}
