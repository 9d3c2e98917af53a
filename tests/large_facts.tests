// A fact that's near the largest size leaves no room in its message for anything else.
import gossip { Name, TooLarge }
import ./network { Network, ip, usual_generation }

fn either_way(first: Name, second: Name) -> List<(Name, Name)> {
  [(first, second), (second, first)]
}

test "a node that has left relays a large fact" {
  var net = Network.of(["ann", "cat", ip], usual_generation)
  has_met = each(false, true)
  if has_met { net.talk("cat", ip) }

  value = "v".repeat(each(1140, 1151))
  expect net.nodes["ann"].set("k", "v".repeat(1152)) fails TooLarge { needed_budget: 1201 }
  net.nodes["ann"].set("k", value)
  net.talk("ann", ip)
  net.nodes[ip].leave()

  (opener, peer) = each(either_way("cat", ip))
  net.exchange(opener, peer)
  expect net.reports["cat"].has("{ip} left") == has_met
  net.talk(opener, peer, exchanges: 99)
  expect net.nodes["cat"].get("ann", "k") == value and net.nodes["cat"].position(ip) is none
}

test "a node that has left is sent a large fact" {
  var net = Network.of(["ann", ip], usual_generation)
  net.talk("ann", ip)
  net.nodes[ip].leave()
  net.talk("ann", ip)

  value = "v".repeat(each(1140, 1151))
  net.nodes["ann"].set("k", value)
  (opener, peer) = each(either_way("ann", ip))
  net.talk(opener, peer, exchanges: 100)
  expect net.nodes[ip].get("ann", "k") == value and net.take_refusals(ip).is_empty()
}

test "a large fact doesn't keep a node from being told that it was removed" {
  var net = Network.of(["ann", ip], usual_generation)
  net.agree()
  net.tick("ann", times: 3)
  net.remove("ann", ip)
  net.nodes["ann"].set("k", "v".repeat(each(1140, 1151)))

  (opener, peer) = each(either_way("ann", ip))
  net.sent.clear()
  net.exchange(opener, peer)
  expect net.take_refusals(ip) == [:removed(usual_generation)]

  // It was told before it was sent the fact.
  fact_at = net.sent.find_where(message => message.contains("vvv")) else panic("no fact was sent")
  net.sent.truncate(fact_at)
  net.replay(ip)
  expect net.take_refusals(ip) == [:removed(usual_generation)]
}

type Budget = Int where 204 <= it <= 1200  // The least is what ip's name needs.
type SpareBytes = Int where 0 <= it <= 100

// What another member does before each exchange, which only the relay hears of.
type Churn = nothing | leaves | restarts

test "any fact that's accepted is relayed, whoever has left and whatever other news there is" (
  budget: Budget,
  spare: SpareBytes,
  relay_leaves: Bool,
  reader_leaves: Bool,
  churn: Churn,
) {
  (relay, reader) = (Name("r".repeat(ip.size)), Name("s".repeat(ip.size)))
  var net = Network.of(["ann", relay, reader], usual_generation, budget)
  value = "v".repeat(budget - 49 - spare)
  net.nodes["ann"].set("k", value)
  net.talk("ann", relay, exchanges: 20)
  if relay_leaves { net.nodes[relay].leave() }
  if reader_leaves { net.nodes[reader].leave() }

  for round in 0..100 {
    if churn is not :nothing {
      net.start(ip, usual_generation + 2 * round, budget)
      net.talk(ip, reader)
      if churn is :leaves {
        net.nodes[ip].leave()
      } else {
        net.start(ip, usual_generation + 2 * round + 1, budget)
      }

      net.talk(ip, relay)
    }

    net.exchange(relay, reader)
    if net.nodes[reader].get("ann", "k") == value { break }
  }

  expect net.nodes[reader].get("ann", "k") == value
}
