// The lemmas that the proofs about a view rest on.
part of view

proof fn publishing_or_restarting_leaves_no_gap(
  reader: View,
  name: Name,
  before: Replica,
  after: Replica,
) {
  about reader.follows(name, after), after.is_no_older_than(before)

  require after.is_no_older_than(before) and reader.follows(name, before)

  claim reader.follows(name, after)
}

proof fn a_share_that_was_taken_was_used(share: Share, before: View, after: View) {
  require after.is_no_older_than(before)
  require after.replicas.get(share.publisher) is some(held) and held.has_taken(share.delta)
  claim after.has_used(share, before)
}

proof fn a_share_stays_used(share: Share, start: View, before: View, after: View) {
  require before.has_used(share, start) and after.is_no_older_than(before)
  claim after.has_used(share, start)
}

proof fn progress_adds_up(start: View, middle: View, end: View) {
  require middle.is_no_older_than(start) and end.is_no_older_than(middle)
  claim end.is_no_older_than(start)
}

proof fn true_ends_keep_a_view_true(before: View, after: View, added: [End], true_ends: [End]) {
  about after.has_added_ends(before, added), after.knows_only(true_ends)

  require after.has_added_ends(before, added) and before.knows_only(true_ends)
  require after.owner == before.owner and after.has_left == before.has_left
  require after.own().generation == before.own().generation
  require every end in added { is_among(true_ends, end.publisher, end.generation) }

  claim after.knows_only(true_ends)
}
