// A fact that's near the largest size leaves no room in its message for anything else.
import gossip { Name, TooLarge }
import ./network { Network, ip, usual_generation }

fn either_way(first: Name, second: Name) -> List<(Name, Name)> {
  [(first, second), (second, first)]
}

test "a node that has left relays a large fact" {
  var net = Network.of(["ann", "cat", ip], usual_generation)
  has_met = each(false, true)
  if has_met { net.talk("cat", ip) }

  value = "v".repeat(each(1140, 1151))
  expect net.nodes["ann"].set("k", "v".repeat(1152)) fails TooLarge { needed_budget: 1201 }
  net.nodes["ann"].set("k", value)
  net.talk("ann", ip)
  net.nodes[ip].leave()

  (opener, peer) = each(either_way("cat", ip))
  net.exchange(opener, peer)
  expect net.reports["cat"].has("{ip} left") == has_met
  net.talk(opener, peer, exchanges: 99)
  expect net.nodes["cat"].get("ann", "k") == value and net.nodes["cat"].position(ip) is none
}

test "a node that has left is sent a large fact" {
  var net = Network.of(["ann", ip], usual_generation)
  net.talk("ann", ip)
  net.nodes[ip].leave()
  net.talk("ann", ip)

  value = "v".repeat(each(1140, 1151))
  net.nodes["ann"].set("k", value)
  (opener, peer) = each(either_way("ann", ip))
  net.talk(opener, peer, exchanges: 100)
  expect net.nodes[ip].get("ann", "k") == value and net.take_refusals(ip).is_empty()
}

test "a large fact doesn't keep a node from being told that it was removed" {
  var net = Network.of(["ann", ip], usual_generation)
  net.agree()
  net.tick("ann", times: 3)
  net.remove("ann", ip)
  net.nodes["ann"].set("k", "v".repeat(each(1140, 1151)))

  (opener, peer) = each(either_way("ann", ip))
  net.sent.clear()
  net.exchange(opener, peer)
  expect net.take_refusals(ip) == [:removed(usual_generation)]

  // It was told before it was sent the fact.
  fact_at = net.sent.find_where(message => message.contains("vvv")) else panic("no fact was sent")
  net.sent.truncate(fact_at)
  net.replay(ip)
  expect net.take_refusals(ip) == [:removed(usual_generation)]
}

test "a removed node takes the facts that follow its removal in a message of their own" {
  x = Name("x".repeat(39))
  var net = Network.of(["ann", x], usual_generation)
  net.talk("ann", x)
  net.tick("ann", times: 3)
  net.remove("ann", x)

  (size, is_taken) = each((1151, true), (1, false))
  value = "v".repeat(size)
  net.nodes["ann"].set("k", value)
  net.exchange(x, "ann")
  expect net.take_refusals(x) == [:removed(usual_generation)]
  expect net.nodes[x].get("ann", "k") == if is_taken { value } else { none }
}

test "two nodes that have left swap their ends and two large facts in six messages" {
  (x, y) = (Name("x".repeat(39)), Name("y".repeat(39)))
  var net = Network.of(["ann", "bob", x, y], usual_generation)
  value = "v".repeat(1151)
  net.nodes["ann"].set("k", value)
  net.nodes["bob"].set("k", value)
  net.talk("ann", x)
  net.talk("bob", y)
  net.nodes[x].leave()
  net.nodes[y].leave()

  net.sent.clear()
  net.exchange(x, y)
  expect net.sent.size == 6
  for (name, other) in either_way(x, y) {
    expect net.take_refusals(name).is_empty()
    expect net.nodes[name].get("ann", "k") == value and net.nodes[name].get("bob", "k") == value
    expect net.nodes[name].position(other) is none
  }
}

test "if a publisher dies partway, two nodes at one position may hold different facts of it" {
  var net = Network.of(["ann", "bob", "cat"])
  large = "v".repeat(700)
  net.nodes["cat"].set("a", "old")
  net.nodes["cat"].set("b", large)
  net.talk("cat", "ann")
  net.nodes["cat"].set("a", large)
  net.exchange("cat", "bob")
  net.talk("ann", "bob", exchanges: 100)

  (ann, bob) = (net.nodes["ann"], net.nodes["bob"])
  expect ann.position("cat")?.version == 2 and bob.position("cat")?.version == 2
  expect ann.get("cat", "b") == large and bob.get("cat", "b") == large
  expect ann.get("cat", "a") == "old" and bob.get("cat", "a") is none
}

type Budget = Int where 204 <= it <= 1200  // The least is what ip's name needs.
type SpareBytes = Int where 0 <= it <= 100

// What another member does before each exchange, which only the relay hears of.
type Churn = nothing | leaves | restarts

test "any fact that's accepted is relayed, whoever has left and whatever other news there is" (
  budget: Budget,
  spare: SpareBytes,
  relay_leaves: Bool,
  reader_leaves: Bool,
  churn: Churn,
) {
  (relay, reader) = (Name("r".repeat(ip.size)), Name("s".repeat(ip.size)))
  var net = Network.of(["ann", relay, reader], usual_generation, budget)
  value = "v".repeat(budget - 49 - spare)
  net.nodes["ann"].set("k", value)
  net.talk("ann", relay, exchanges: 20)
  if relay_leaves { net.nodes[relay].leave() }
  if reader_leaves { net.nodes[reader].leave() }

  for round in 0..100 {
    if churn is not :nothing {
      net.start(ip, usual_generation + 2 * round, budget)
      net.talk(ip, reader)
      if churn is :leaves {
        net.nodes[ip].leave()
      } else {
        net.start(ip, usual_generation + 2 * round + 1, budget)
      }

      net.talk(ip, relay)
    }

    net.exchange(relay, reader)
    if net.nodes[reader].get("ann", "k") == value { break }
  }

  expect net.nodes[reader].get("ann", "k") == value
}
