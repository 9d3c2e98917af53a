// News of a restart, where other publishers have more facts than a message can hold.
import ./network { Network, ip, usual_generation }

test "one exchange with a busy peer tells of a restart" {
  var net = Network.usual([ip])
  generation = usual_generation + each(0..100)
  net.start("ann", generation)
  net.start("bob", generation)
  net.nodes[ip].set("address", "old")
  net.talk(ip, "bob")
  net.talk("bob", "ann")

  net.start(ip, usual_generation + 1)
  net.nodes[ip].set("address", "new")
  net.talk(ip, "bob")
  for key in 0..1000 { net.nodes["bob"].set("k{key}", "v") }
  net.exchange("ann", "bob")
  expect net.reports["ann"].has("{ip} restarted") and net.nodes["ann"].get(ip, "address") != "old"
}
