// Changing the patience of a running node. A network's nodes start with a patience of 3.
import gossip { Node, Patience, Position }
import ./network { Network }

test "raising the patience gives a silent member longer" {
  var net = Network.of(["ann", "bob"])
  net.agree()
  net.tick("ann", times: 2)
  net.set_patience("ann", 5)
  expect net.nodes["ann"].patience() == 5
  for expected in ["", "", "bob down", ""] {
    net.tick("ann")
    expect net.take_reports("ann") == expected
  }
}

test "a lowered patience counts the ticks that have passed, and outlasts a sign of life" {
  var net = Network.of(["ann", "bob"])
  net.nodes["ann"] = Node.new("ann", 1, patience: 10)
  net.agree()
  net.tick("ann")
  net.set_patience("ann", 3)
  for expected in ["", "bob down"] {
    net.tick("ann")
    expect net.take_reports("ann") == expected
  }

  net.tick("bob")
  net.talk("ann", "bob")
  expect net.take_reports("ann") == "bob up"
  for expected in ["", "", "bob down"] {
    net.tick("ann")
    expect net.take_reports("ann") == expected
  }
}

test "a new patience holds for later members and later runs" {
  var net = Network.of(["ann", "bob"])
  net.set_patience("ann", 1)
  net.talk("ann", "bob")
  expect net.take_reports("ann") == "bob joined"
  net.tick("ann")
  expect net.take_reports("ann") == "bob down"

  net.start("bob", generation: 2)
  net.talk("ann", "bob")
  expect net.take_reports("ann") == "bob restarted"
    and net.nodes["ann"].up_members() == ["ann", "bob"]
  net.tick("ann")
  expect net.take_reports("ann") == "bob down"
}

test "a node's patience is its own" {
  var net = Network.of(["ann", "bob"])
  net.nodes["ann"].set("zone", "east")
  net.agree()
  net.set_patience("ann", 6)
  net.talk("ann", "bob")
  expect net.take_reports("ann") == "" and net.take_reports("bob") == ""
  for _, node in net.nodes {
    expect node.position("ann") == Position { generation: 1, version: 1 }
    expect node.get("ann", "zone") == "east"
  }

  expect net.nodes["ann"].patience() == 6 and net.nodes["bob"].patience() == 3
  for expected in ["", "", "ann down"] {
    net.tick("ann")
    net.tick("bob")
    expect net.take_reports("ann") == "" and net.take_reports("bob") == expected
  }
}

test "the same patience again does nothing, and a node that has left can still change it" {
  var net = Network.of(["ann", "bob"])
  net.agree()
  net.tick("ann", times: 2)
  net.set_patience("ann", 3)
  net.nodes["ann"].leave()
  net.set_patience("ann", 4)
  for expected in ["", "bob down"] {
    net.tick("ann")
    expect net.take_reports("ann") == expected
  }

  expect net.nodes["ann"].set("zone", "east") fails gossip.HasLeft {}
}

test "lowering the patience to a member's silence reports it down at once, in order of name" {
  var net = Network.of(["dan", "cat", "bob", "ann"])
  net.agree()
  net.tick("cat", times: 2)
  net.tick("bob")
  net.talk("cat", "bob")
  net.set_patience("cat", each(1, 2))
  expect net.take_reports("cat") == "ann down; dan down"
    and net.nodes["cat"].up_members() == ["bob", "cat"]

  net.remove("cat", "dan")
  net.tick("cat", times: 9)
  expect net.take_reports("cat") == "dan left; bob down"
}

test "raising the patience past a member's silence reports it up at once, until that runs out" {
  var net = Network.of(["cat", "bob", "ann"])
  net.agree()
  net.tick("ann", times: 5)
  net.set_patience("ann", 5)
  expect net.take_reports("ann") == "bob down; cat down"

  net.set_patience("ann", 6)
  expect net.take_reports("ann") == "bob up; cat up"
  expect net.nodes["ann"].up_members() == ["ann", "bob", "cat"]
  expect net.nodes["ann"].remove("bob") fails gossip.NotDown {}
  net.tick("ann")
  expect net.take_reports("ann") == "bob down; cat down"
}

test "no patience brings back a member that was removed" {
  var net = Network.of(["ann", "bob"])
  net.agree()
  net.tick("ann", times: 3)
  net.remove("ann", "bob")
  net.set_patience("ann", Int.max_value())
  net.replay("ann")
  expect net.take_reports("ann") == "bob down; bob left"
    and net.nodes["ann"].publishers() == ["ann"]
}

test "a change of patience doesn't show in a node's messages" {
  var net = Network.of(["ann", "bob"])
  net.agree()
  net.nodes["ann"].set("zone", "east")
  net.tick("ann", times: 2)
  var unchanged = copy net.nodes["ann"]
  net.set_patience("ann", each(1, 9))
  opening = net.nodes["bob"].start_exchange()
  expect net.deliver(opening, "ann") == unchanged.receive(opening).replies
  expect net.nodes["ann"].start_exchange() == unchanged.start_exchange()
}

expect Patience.of(0) is none
