test "only the latest update of each key is kept, in order of version" {
  var source = Replica.new(1)
  source.publish("load", "low")
  source.publish("zone", "east")
  source.publish("load", "high")
  expect source.get("load") == "high" and source.get("role") is none
  expect source.updates_after(0).map(update => update.version) == [2, 3]
  expect source.updates_after(2) == [Update { version: 3, key: "load", value: "high" }]
  expect source.updates_after(each(3, 4)).is_empty()
}

test "a deletion hides the fact, and is kept as an update" {
  var source = Replica.new(1)
  source.publish("load", "low")
  source.publish("load", none)
  expect source.get("load") is none and source.facts().is_empty()
  expect source.updates == [Update { version: 2, key: "load", value: none }]
}

test "publishing what's already so uses no version" {
  var source = Replica.new(1)
  source.publish("load", "")
  source.publish("load", "")
  source.publish("zone", none)
  expect source.version() == 1
}

fn update(version: Version, key: Str, value: Str?) -> Update { Update { version, key, value } }

// Generation 5, at version 2.
fn loaded() -> Replica {
  var held = Replica.new(5)
  held.publish("load", "low")
  held.publish("zone", "east")
  held
}

test "a delta that overlaps what's held adds only what's new" {
  var held = loaded()
  updates = [update(2, "zone", "east"), update(4, "load", "high"), update(5, "role", "cache")]
  delta = Delta { generation: 5, after: 1, updates }
  expect held.apply(delta) == [:set("load", "high"), :set("role", "cache")]
  expect held.apply(delta).is_empty() and held.version() == 5
}

test "a delta that starts past what's held is ignored" {
  var held = loaded()
  delta = Delta { generation: 5, after: 3, updates: [update(4, "load", "high")] }
  expect held.apply(delta).is_empty() and held == loaded()
}

test "a late delta doesn't bring back a deleted fact" {
  var held = loaded()
  deletion = Delta { generation: 5, after: 2, updates: [update(3, "load", none)] }
  expect held.apply(deletion) == [:deleted("load")]
  expect held.apply(Delta { generation: 5, after: 0, updates: loaded().updates }).is_empty()
  expect held.get("load") is none
}

test "an update that leaves the facts as they were isn't reported" {
  var held = loaded()
  updates = [update(4, "load", "low"), update(6, "role", none)]
  expect held.apply(Delta { generation: 5, after: 2, updates }).is_empty()
  expect held.version() == 6
}

test "a restart drops every fact from before it" {
  var held = loaded()
  held.publish("zone", none)
  delta = Delta { generation: 6, after: 0, updates: [update(1, "role", "cache")] }
  expect held.apply(delta) == [:restarted, :deleted("load"), :set("role", "cache")]
  expect held.facts() == Map.of_pairs([("role", "cache")])
}

test "versions from before a restart don't fill a gap after it" {
  var held = loaded()
  _ = held.apply(Delta { generation: 6, after: 2, updates: [update(3, "role", "cache")] })
  expect held == Replica.new(6)
}

test "a delta from before a restart is ignored, however high its versions" {
  var held = loaded()
  delta = Delta { generation: 4, after: 0, updates: [update(900, "load", "high")] }
  expect held.apply(delta).is_empty() and held == loaded()
}
