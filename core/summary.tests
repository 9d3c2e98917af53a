import ./payload { Share }
import ./replica { Delta, Position }
import ./view { Name }

// Here a digest takes 8 bytes, and each entry 5 more.
fn budget_for(entries: Int) -> Int { 8 + 5 * entries }

fn view_of_four() -> View {
  var known = View.new("f", 7, patience: 3)
  known.publish("zone", "east")
  others: List<Name> = ["h", "b", "d"]
  delta = Delta { generation: 1, after: 0, updates: [] }
  _ = known.apply_shares(others.map(publisher => Share { publisher, delta, heartbeat: 0 }))
  known
}

test "a digest that just fits is whole" (seed: u8) {
  var rng = random.new(seed)
  whole = summarize(view_of_four(), budget_for(4), edit rng)
  expect not whole.is_partial and whole.entries.size == 4
  expect whole.entries.has(Entry {
    publisher: "f",
    position: Position { generation: 7, version: 1 },
    heartbeat: 0,
  })
}

test "a partial digest lists just the known names that it covers" (seed: u8) {
  var rng = random.new(seed)
  known = view_of_four()
  partial = summarize(known, budget_for(4) - 1, edit rng)
  expect partial.is_partial and partial.entries.size == 3 and partial.sender.publisher == "f"
  for name, _ in known.replicas {
    expect partial.covers(name) == partial.entries.any(entry => entry.publisher == name)
  }
}

test "with room for two entries, every name is covered sooner or later, even an unknown one" {
  var rng = random.new(1)
  digests = List.filled_by(50, _ => summarize(view_of_four(), budget_for(2), edit rng))
  for name in "a b c d e f g h i".words() { expect digests.any(partial => partial.covers(name)) }
}
