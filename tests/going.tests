import gossip { HasLeft, Name, NotDown }
import ./network { Network }

fn agreed_on_cat() -> Network {
  var net = Network.of(["ann", "bob", "cat"])
  net.nodes["cat"].set("zone", "west")
  net.agree()
  net
}

// ann has removed cat, and hasn't told bob, who holds one more of its facts than she did.
fn with_cat_removed() -> Network {
  var net = agreed_on_cat()
  net.nodes["cat"].set("rack", "7")
  net.talk("cat", "bob")
  net.clear_reports()
  net.tick("ann", times: 3)
  expect net.take_reports("ann") == "bob down; cat down"
  net.remove("ann", "cat")
  expect net.take_reports("ann") == `cat left; cat deleted("zone")`
  net
}

test "only a member that's down can be removed" {
  var net = agreed_on_cat()
  var untouched = copy net.nodes["ann"]
  expect net.remove("ann", each("cat", "ann", "zed", "")) fails NotDown {}
  expect net.nodes["ann"].start_exchange() == untouched.start_exchange()
  net.talk("ann", "bob")
  expect net.take_reports("ann") == "" and net.take_reports("bob") == ""
}

test "a stale peer is told of a removal, and doesn't bring the member back" {
  var net = with_cat_removed()
  expect net.remove("ann", "cat") fails NotDown {}
  net.talk("ann", "bob")
  expect net.take_reports("ann") == ""
  expect net.take_reports("bob") == `cat left; cat deleted("zone"); cat deleted("rack")`

  name: Name = each("ann", "bob")
  net.replay(name)
  expect net.take_reports(name) == ""
  node = net.nodes[name]
  expect node.publishers() == ["ann", "bob"] and not node.up_members().has("cat")
  expect node.facts("cat") is none and node.position("cat") is none
  expect node.get("cat", "zone") is none
}

// ann holds cat's generation 1, and dan its generation 3. bob has removed its generation 2.
fn with_three_runs() -> Network {
  var net = Network.of(["ann", "bob", "dan"])
  for index, holder in net.nodes.keys() {
    net.start("cat", generation: index + 1)
    net.nodes["cat"].set("run {index + 1}", "")
    net.talk("cat", holder)
  }

  net.tick("bob", times: 3)
  net.remove("bob", "cat")
  net.clear_reports()
  net
}

test "an end takes the earlier runs with it, and leaves a later one alone" {
  var net = with_three_runs()
  net.talk("bob", "ann")
  expect net.take_reports_of("ann", publisher: "cat") == `cat left; cat deleted("run 1")`
  net.talk("bob", "dan")
  net.replay("dan")
  expect net.take_reports_of("dan", publisher: "cat") == ""
  expect net.take_reports_of("bob", publisher: "cat") == `cat joined; cat set("run 3", "")`
}

test "an end is still passed on by a node that holds a later run" {
  var net = with_three_runs()
  net.talk("bob", "dan")
  net.talk("bob", "ann")
  expect net.take_reports_of("ann", publisher: "cat")
    == `cat left; cat deleted("run 1"); cat joined; cat set("run 3", "")`
}

test "a node that meets the later run first reports a restart, and never the end before it" {
  var net = Network.of(["ann", "bob", "cat"])
  net.nodes["cat"].set("zone", "west")
  net.talk("cat", "ann")
  net.talk("cat", "bob")
  net.nodes["cat"].leave()
  net.talk("cat", "bob")
  net.clear_reports()

  net.start("cat", generation: 2)
  net.nodes["cat"].set("zone", "west")
  net.talk("cat", "ann")
  expect net.take_reports_of("ann", publisher: "cat")
    == `cat restarted; cat deleted("zone"); cat set("zone", "west")`

  net.talk("ann", "bob")
  expect net.take_reports_of("ann", publisher: "cat") == ""
  expect net.take_reports_of("bob", publisher: "cat") == `cat joined; cat set("zone", "west")`
}

test "ends that don't fit in one message follow in later ones" {
  var net = Network.of(["bob"])
  net.start("ann", budget: 108)
  names = List.filled_by(40, index => Name("node {index}"))
  for name in names {
    net.start(name)
    net.talk(name, "bob")
  }

  for _ in 0..50 { net.talk("ann", "bob") }
  net.tick("ann", times: 3)
  for name in names { net.remove("ann", name) }
  net.exchange("ann", "bob")
  expect 2 < net.nodes["bob"].publishers().size < 42
  net.talk("ann", "bob")
  expect net.nodes["bob"].publishers() == ["ann", "bob"]
}

test "a name that's too long doesn't hold back news of an end" {
  var net = agreed_on_cat()
  net.start("dan", budget: 96)
  net.agree()
  net.start("a long name")
  net.talk("a long name", "ann")
  net.tick("ann", times: 3)
  net.remove("ann", "cat")
  net.exchange("ann", "dan")
  expect net.take_reports("dan") == `cat left; cat deleted("zone")`
}

test "a removed node that's still running is told so, and can start again" {
  var net = with_cat_removed()
  net.talk("ann", "bob")
  net.clear_reports()
  net.talk("cat", "bob")
  expect net.take_refusals("cat") == [:removed(1), :removed(1), :removed(1)]
  expect net.take_reports("cat") == "" and net.take_reports("bob") == ""
  expect net.nodes["cat"].facts("cat") == Map.of_pairs([("zone", "west"), ("rack", "7")])

  net.start("cat", generation: 2)
  net.nodes["cat"].set("zone", "north")
  net.talk("cat", "bob")
  expect net.take_reports("bob") == `cat joined; cat set("zone", "north")`
  expect net.nodes["bob"].up_members().has("cat")

  // What was sent to the old run doesn't concern the new one.
  net.clear_reports()
  net.replay("cat")
  expect net.take_reports("cat") == ""
}

test "an earlier run is told to exceed the one that was removed" {
  var net = with_three_runs()
  net.start("cat", generation: 1)
  net.exchange("bob", "cat")
  expect net.take_refusals("cat") == [:removed(2)] and net.take_reports("cat") == ""
}

test "a removed node is told in every exchange, however few names fit in its digests" {
  var net = Network.of(List.filled_by(30, index => Name("node {index}")), budget: 108)
  net.agree()
  net.tick("node 0", times: 3)
  for index in 1..30 { net.remove("node 0", "node {index}") }
  net.clear_reports()
  for _ in 0..20 {
    net.exchange("node 1", "node 0")
    expect net.take_refusals("node 1") == [:removed(1)] and net.take_reports("node 1") == ""
  }
}

test "news of leaving spreads through a relay, and a newcomer hears nothing of it" {
  var net = agreed_on_cat()
  for _ in 0..each(1, 2) { net.nodes["cat"].leave() }
  expect net.nodes["cat"].set("rack", "7") fails HasLeft {}
  net.talk("cat", "bob")
  net.talk("bob", "ann")
  expect net.take_reports("cat") == ""
    and net.nodes["cat"].facts("cat") == Map.of_pairs([("zone", "west")])

  name: Name = each("ann", "bob")
  expect net.take_reports(name) == `cat left; cat deleted("zone")`
  net.replay(name)
  expect net.take_reports(name) == "" and net.nodes[name].publishers() == ["ann", "bob"]

  net.sent.clear()
  net.start("dan")
  net.talk("dan", "ann")
  expect net.take_reports_of("dan", publisher: "cat") == ""
  expect not net.sent.any(message => message.contains("cat"))
}

test "a node that never held a member passes on the news that it left" {
  var net = agreed_on_cat()
  net.nodes["cat"].leave()
  net.start("dan")
  net.sent.clear()
  net.talk("cat", "dan")
  expect not net.sent.any(message => message.contains("west"))

  net.talk("dan", "ann")
  expect net.take_reports_of("dan", publisher: "cat") == ""
  expect net.take_reports_of("ann", publisher: "cat") == `cat left; cat deleted("zone")`
}

test "one exchange tells a peer of leaving, however few names fit in its digests" {
  names = List.filled_by(30, index => Name("node {index}"))
  var net = Network.of(names, budget: 108)
  net.agree()
  net.nodes["node 0"].leave()
  for index, peer in names[1..] {
    if index % 2 == 0 { net.exchange("node 0", peer) } else { net.exchange(peer, "node 0") }
    expect net.take_reports(peer) == "node 0 left"
  }
}

test "a node that leaves after it was removed is never told so, and still takes facts" {
  var net = Network.of(["ann", "bob"])
  net.nodes["bob"].set("zone", "west")
  net.talk("ann", "bob")
  net.tick("ann", times: 3)
  net.remove("ann", "bob")
  net.clear_reports()

  net.nodes["bob"].leave()
  net.nodes["bob"].delete("zone")
  net.nodes["ann"].set("k", "v")
  net.talk("bob", "ann")
  expect net.take_refusals("ann").is_empty() and net.take_refusals("bob").is_empty()
  expect net.take_reports("ann") == ""

  bob = net.nodes["bob"]
  expect bob.get("ann", "k") == "v" and bob.up_members() == ["ann", "bob"]
  expect bob.facts("bob")?.size == 0 and bob.position("bob")?.version == 2
}
