import ./digest { Entry }

// Here a message takes 3 bytes, each share 6 more, and each update 6.
fn budget_for(shares: Int, updates: Int) -> Int { 3 + 6 * shares + 6 * updates }

// The view of "z", in which each of these publishers has that many facts, in generation 1.
fn view_of(fact_counts: [(Name, Int)]) -> View {
  var known = View.new("z", 1, patience: 3)
  for (publisher, count) in fact_counts {
    updates =
      List.filled_by(count, index => Update { version: index + 1, key: "{index}", value: "v" })
    delta = Delta { generation: 1, after: 0, updates }
    _ = known.apply_shares([Share { publisher, delta, heartbeat: 0 }])
  }

  known
}

fn entry(publisher: Name, version: Version, generation: Int = 1) -> Entry {
  Entry { publisher, position: Position { generation, version }, heartbeat: 0 }
}

// The digest of a peer that has heard of "z".
fn digest_of(entries: List<Entry>) -> Digest {
  Digest { sender: entry("y", 0), entries: entries + [entry("z", 0)], is_partial: false }
}

fn summary(shares: [Share]) -> Text {
  shares
    .map(share => "{share.publisher}{share.delta.updates.map(update => update.version)}")
    .join(" ")
}

// Counts how often each selection comes up in 800 tries.
fn tally(known: View, peer: Digest, budget: Int) -> Map<Text, Int> {
  var rng = random.new(1), counts = Map<Text, Int>()
  for _ in 0..800 {
    counts.increment(summary(select(known, peer, find_lags(known, peer), budget, edit rng)))
  }

  counts
}

fn usual_selection(known: View, peer: Digest, budget: Int = 1000) -> Text {
  tally(known, peer, budget).entry_list().max_by(count => count.value)?.key else panic("no tries")
}

test "only what the peer lacks is sent" {
  known = view_of([("a", 3), ("b", 2), ("c", 2), ("d", 1)])
  peer = digest_of([entry("a", 1), entry("b", 2), entry("c", 9)])
  expect usual_selection(known, peer) == "a[2, 3] d[1]"
}

test "overwritten updates aren't sent, and don't count as being behind" {
  var known = view_of([("a", 2)])
  for beat in 1..=100 { known.publish("beat", "{beat}") }
  expect usual_selection(known, digest_of([])) == "a[1, 2] z[100]"

  // It's the same for a peer that hasn't heard of "z", or of its restart.
  entries: List<Entry> = each([], [entry("z", 7, generation: 0)])
  expect usual_selection(known, Digest { sender: entry("y", 0), entries, is_partial: false })
    == "a[1, 2] z[100]"
}

test "a peer on an earlier generation gets everything, and one on a later gets nothing" {
  known = view_of([("a", 2), ("b", 2)])
  peer = digest_of([entry("a", 50, generation: 0), entry("b", 0, generation: 2)])
  expect usual_selection(known, peer) == "a[1, 2]"
}

test "a start or a restart is sent even if it has no facts" {
  known = view_of([("a", 0)])
  expect usual_selection(known, digest_of([])) == "a[]"
  expect usual_selection(known, digest_of([entry("a", 3, generation: 0)])) == "a[]"
  expect usual_selection(known, digest_of([entry("a", 0)])) == ""
}

test "a partial digest gets updates only for the names that it covers" {
  known = view_of([("a", 1), ("b", 1), ("c", 2), ("d", 1), ("e", 1)])
  peer = Digest { sender: entry("y", 0), entries: [entry("b", 0), entry("d", 1)], is_partial: true }
  expect usual_selection(known, peer) == "c[1, 2] b[1]"
}

test "those furthest behind go first, and the message is filled to its last byte" {
  known = view_of([("a", 9), ("b", 3), ("c", 2)])
  peer = digest_of([entry("a", 8)])
  expect usual_selection(known, peer, budget_for(3, 6)) == "b[1, 2, 3] c[1, 2] a[9]"
  expect usual_selection(known, peer, budget_for(3, 6) - 1) == "b[1, 2, 3] c[1, 2]"
  expect usual_selection(known, peer, budget_for(2, 4)) == "b[1, 2, 3] c[1]"
  expect usual_selection(known, peer, budget_for(1, 2)) == "b[1, 2]"
}

test "an update that doesn't fit holds back its publisher's later ones, but nobody else's" {
  var known = view_of([("a", 1)])
  known.publish("0", "v")
  known.publish("1", "v".repeat(50))
  known.publish("2", "v")
  expect usual_selection(known, digest_of([]), budget_for(2, 3)) == "z[1] a[1]"
}

test "a publisher that doesn't fit at all leaves its room to the next" {
  var known = view_of([("a", 1)])
  known.publish("0", "v".repeat(50))
  known.publish("1", "v")
  expect tally(known, digest_of([]), budget_for(1, 1)).keys() == ["a[1]"]
}

test "news of a start fits in the last bytes of a message" {
  known = view_of([("a", 0)])
  expect usual_selection(known, digest_of([]), budget_for(1, 0)) == "a[]"
  expect usual_selection(known, digest_of([]), budget_for(1, 0) - 1) == ""
}

test "publishers that are equally far behind go first equally often" {
  counts = tally(view_of([("a", 1), ("b", 1)]), digest_of([]), budget_for(1, 1))
  expect counts.size == 2 and 350 <= counts["a[1]"] <= 450
}

test "the quieter of two publishers goes first about one time in sixteen" {
  counts = tally(view_of([("a", 9), ("b", 1)]), digest_of([]), budget_for(1, 1))
  expect counts.size == 2 and 30 <= counts["b[1]"] <= 70
}

test "publishers that the peer has caught up with don't lower the quieter one's chances" {
  known = view_of([("a", 9), ("b", 1), ("c", 1), ("d", 1), ("e", 1), ("f", 1)])
  peer = digest_of([entry("c", 1), entry("d", 1), entry("e", 1), entry("f", 1)])
  expect 30 <= tally(known, peer, budget_for(1, 1))["b[1]"] <= 70
}
