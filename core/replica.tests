test "only the latest update of each key is kept, in order of version" {
  var source = Replica.new(1)
  source.publish("load", "low")
  source.publish("zone", "east")
  source.publish("load", "high")
  expect source.get("load") == "high" and source.get("role") is none
  expect source.updates_after(0).map(update => update.version) == [2, 3]
  expect source.updates_after(2) == [Update { version: 3, key: "load", value: "high" }]
  expect source.updates_after(each(3, 4)).is_empty()
}

test "a deletion hides the fact, and is kept as an update" {
  var source = Replica.new(1)
  source.publish("load", "low")
  source.publish("load", none)
  expect source.get("load") is none and source.facts().is_empty()
  expect source.updates == [Update { version: 2, key: "load", value: none }]
}

test "publishing what's already so uses no version" {
  var source = Replica.new(1)
  source.publish("load", "")
  source.publish("load", "")
  source.publish("zone", none)
  expect source.version() == 1
}
