import ./replica { Update }

fn first_share(publisher: Name, generation: Generation) -> Share {
  update = Update { version: 1, key: "zone", value: "east" }
  Share { publisher, delta: Delta { generation, after: 0, updates: [update] }, heartbeat: 0 }
}

test "a new publisher is reported once, before its facts" {
  var view = View.new("ann", 1, patience: 3)
  share = first_share("bob", each(0, 7))
  expect view.apply_shares([share, share]) == [
    Change { publisher: "bob", event: :joined },
    Change { publisher: "bob", event: :set("zone", "east") },
  ]
}

test "one publisher's restart leaves the others alone" {
  var view = View.new("ann", 1, patience: 3)
  _ = view.apply_shares([first_share("bob", 1), first_share("cy", 1)])
  changes = view.apply_shares([first_share("bob", 2)])
  expect changes.map(change => change.event) == [:restarted, :deleted("zone"), :set("zone", "east")]
  expect changes.all(change => change.publisher == "bob")
  expect view.replicas["cy"].get("zone") == "east"
}

test "a message can't change the owner's facts" {
  var view = View.new("ann", 1, patience: 3)
  expect view.apply_shares([first_share("ann", each(0, 1, 2))]).is_empty()
  expect view == View.new("ann", 1, patience: 3)
}

test "a share about the owner doesn't hold back the ones after it" {
  var view = View.new("ann", 1, patience: 3)
  _ = view.apply_shares([first_share("ann", 2), first_share("bob", 1)])
  expect view.replicas["bob"].get("zone") == "east"
}

test "news of an end can't change the owner's facts" {
  var view = View.new("ann", 1, patience: 3)
  expect view.end_runs([End { publisher: "ann", generation: each(0, 1, 2) }]).is_empty()
  expect view == View.new("ann", 1, patience: 3)
}
