// A fact that's near the largest size leaves no room in its message for anything else.
import gossip { Name, TooLarge }
import ./network { Network, ip, usual_generation }

fn either_way(first: Name, second: Name) -> List<(Name, Name)> {
  [(first, second), (second, first)]
}

test "a node that has left relays a large fact" {
  var net = Network.usual(["ann", "cat", ip])
  has_met = each(false, true)
  if has_met { net.talk("cat", ip) }

  value = "v".repeat(each(1140, 1151))
  expect net.nodes["ann"].set("k", "v".repeat(1152)) fails TooLarge { needed_budget: 1201 }
  net.nodes["ann"].set("k", value)
  net.talk("ann", ip)
  net.nodes[ip].leave()

  (opener, peer) = each(either_way("cat", ip))
  net.exchange(opener, peer)
  expect net.reports["cat"].has("{ip} left") == has_met
  net.talk(opener, peer, exchanges: 99)
  expect net.nodes["cat"].get("ann", "k") == value and net.nodes["cat"].position(ip) is none
}

test "a node that has left is sent a large fact" {
  var net = Network.usual(["ann", ip])
  net.talk("ann", ip)
  net.nodes[ip].leave()
  net.talk("ann", ip)

  value = "v".repeat(each(1140, 1151))
  net.nodes["ann"].set("k", value)
  (opener, peer) = each(either_way("ann", ip))
  net.talk(opener, peer, exchanges: 100)
  expect net.nodes[ip].get("ann", "k") == value and not net.news(ip).contains("refused")
}

test "a large fact doesn't keep a node from being told that it was removed" {
  var net = Network.usual(["ann", ip])
  net.agree()
  net.tick("ann", times: 60)
  net.remove("ann", ip)
  net.nodes["ann"].set("k", "v".repeat(each(1140, 1151)))

  (opener, peer) = each(either_way("ann", ip))
  net.exchange(opener, peer)
  expect net.reports[ip][0]
    == "refused: this node was removed, and needs a generation above {usual_generation}"
}
