// News of a restart, where other publishers have more facts than a message can hold.
import gossip { Name }
import ./network { Network, ip, usual_generation }

test "one exchange with a busy peer tells of a restart" {
  var net = Network.of([ip], usual_generation)
  generation = usual_generation + each(0..100)
  net.start("ann", generation)
  net.start("bob", generation)
  net.nodes[ip].set("address", "old")
  net.talk(ip, "bob")
  net.talk("bob", "ann")

  net.start(ip, usual_generation + 1)
  net.nodes[ip].set("address", "new")
  net.talk(ip, "bob")
  for key in 0..1000 { net.nodes["bob"].set("k{key}", "v") }
  net.exchange("ann", "bob")
  expect net.reports["ann"].has("{ip} restarted") and net.nodes["ann"].get(ip, "address") != "old"
}

// What a member does once ann knows of it. bob hears of it all, and ann only where it says so.
type Fate = stays | leaves | restarts | leaves_and_restarts | tells_ann_of_leaving_and_restarts

type Fates = List<Fate> where it.size <= 30
type ValueSize = Int where 0 <= it <= 1100

// Returns a network in which ann and bob know all these members, at generation 1.
fn knowing(names: [Name]) -> Network {
  var net = Network.of(["ann", "bob"])
  for name in names {
    net.start(name)
    net.exchange(name, "bob")
    net.exchange("ann", "bob")
  }

  net
}

fn make_bob_busy(edit net: Network, value_size: Size) {
  for key in 0..=3000 / (value_size + 7) { net.nodes["bob"].set("{key}", "v".repeat(value_size)) }
}

test "whatever facts are waiting, one exchange tells of each end and each new run" (
  fates: Fates,
  value_size: ValueSize,
  bob_leaves: Bool,
  bob_opens: Bool,
) {
  names = List.filled_by(fates.size, index => Name("member {index}"))
  var net = knowing(names)
  for index, fate in fates {
    name = names[index]
    if fate is not :stays | :restarts { net.nodes[name].leave() }
    if fate is :tells_ann_of_leaving_and_restarts { net.exchange(name, "ann") }
    net.exchange(name, "bob")
    if fate is not :stays | :leaves {
      net.start(name, usual_generation)
      net.exchange(name, "bob")
    }
  }

  make_bob_busy(edit net, value_size)
  if bob_leaves { net.nodes["bob"].leave() }
  if bob_opens { net.exchange("bob", "ann") } else { net.exchange("ann", "bob") }
  for index, fate in fates {
    expect net.nodes["ann"].position(names[index])?.generation == match fate {
      :stays => 1
      :leaves => none
      else => usual_generation
    }
  }
}

test "restarts that don't fit in one message go ahead of the facts in the next" {
  // Each takes 7 bytes in ann's digest, and 13 as news.
  names = List.filled_by(160, index => Name(index.zero_pad(3)))
  var net = knowing(names)
  for name in names {
    net.start(name, usual_generation)
    while not net.reports["bob"].has("{name} restarted") { net.exchange(name, "bob") }
  }

  make_bob_busy(edit net, value_size: 1)
  net.exchange("ann", "bob")
  expect names.all(name => net.reports["ann"].has("{name} restarted"))
}

test "members that came back with names too long for a peer don't keep facts from it" {
  var net = Network.of(["bob"])
  for index in 0..60 {
    name = Name("{ip}.{index}")
    net.start(name)
    net.nodes[name].leave()
    net.exchange(name, "bob")
    net.start(name, generation: 2)
    while net.nodes["bob"].position(name) is none { net.exchange(name, "bob") }
  }

  net.start("ann", budget: 96)
  net.nodes["bob"].set("k", "v".repeat(1151))
  net.talk("ann", "bob")
  expect net.nodes["ann"].facts("bob") == net.nodes["bob"].facts("bob")
}
