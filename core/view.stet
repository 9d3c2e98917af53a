// All that one node knows: its own facts, and a replica of each other publisher's.
import ./digest { Digest }
import ./mirror
import ./payload { End, Share }
import ./pulse { Heartbeat, Patience }
import ./replica { Delta, Event, Generation, Position, Replica, Update, last_version }
import ./signs

part view_terms, view_lemmas

// Identifies a node, and stays the same when it restarts.
pub type Name = Text where not it.is_empty()

pub data Change { publisher: Name, event: Event }

pub type View {
  pub readonly owner: Name,
  pub readonly patience: Patience,
  pub readonly replicas: Map<Name, Replica>,
  // The latest generation of each other publisher that's known to have ended. It's kept for good,
  // since a message can be any age.
  pub readonly ended: Map<Name, Generation> = Map(),
  pub readonly has_left: Bool = false,
}
  claim @replicas.has(@owner) and not @ended.has(@owner)

  // A member is down just when the patience has run out, and the owner never is.
  claim every name, held in @replicas {
    held.pulse.is_down == (held.pulse.silent_ticks >= @patience)
      and (name != @owner or held.pulse.silent_ticks == 0)
  }

  // No run is held that's known to have ended.
  claim every name, held in @replicas {
    if @ended.get(name) is some(latest) { held.generation > latest }
  }

pub fn View.new(owner: Name, generation: Generation, patience: Patience) -> View {
  var replicas = Map<Name, Replica>()
  replicas[owner] = Replica.new(generation)
  View { owner, patience, replicas }
}

pub fn View.own(self) -> read Replica { @replicas[@owner] }

pub fn View.publish(edit self, key: Str, value: Str?) {
  claim @owner == old @owner and @own().is_no_older_than((old self).own())
  claim @own().generation == (old self).own().generation
  claim @own().get(key) == value
  claim every other: Text {
    other == key or @own().get(other) == (old self).own().get(other)
  }

  claim every name: Name {
    name == @owner or @replicas.get(name) == (old @replicas).get(name)
  }

  @replicas[@owner].publish(key, value)
}

pub fn View.leave(edit self) { @has_left = true }

// An owner that has left keeps its facts, but they're of no use to a peer.
pub fn View.passes_on(self, publisher: Name) -> Bool { not (@has_left and publisher == @owner) }

// Makes a new heartbeat, and returns who has gone down, in order of name.
pub fn View.tick(edit self) -> List<Change> {
  claim @has_facts_of(old self) and signs.has_ticked(old self, self)
  claim mirror.are_exact(result, old self, self)
  claim every i in 1..result.size { result[i - 1].publisher <= result[i].publisher }

  var changes = List<Change>()
  for name, edit held in @replicas {
    invariant every change in changes { change.event is :down }
    invariant every other: Name {
      changes.count_of(Change { publisher: other, event: :down })
        == if not _rest.has(other)
            and other != @owner
            and (old @replicas).get(other) is some(earlier)
            and earlier.pulse.silent_ticks + 1 == @patience {
              1
            } else {
              0
            }
    }

    if name == @owner {
      held.pulse.heartbeat += 1
    } else if held.pulse.wait(@patience) {
      changes.push(Change { publisher: name, event: :down })
    }
  }

  changes.sort_by(change => change.publisher)
  proof mirror.one_report_each_is_exact(changes, :down, old self, self)
  changes
}

// Returns who has gone down or come up, in order of name.
pub fn View.set_patience(edit self, patience: Patience) -> List<Change> {
  claim @patience == patience
  claim @has_facts_of(old self) and signs.are_unchanged(old self, self)
  claim mirror.are_exact(result, old self, self)
  claim every i in 1..result.size { result[i - 1].publisher <= result[i].publisher }
  claim if patience == old @patience { identical(self, old self) and result.is_empty() }

  if patience == @patience { return [] }
  event: Event = if patience < @patience { :down } else { :up }
  @patience = patience

  var changes = List<Change>()
  for name, edit held in @replicas {
    invariant every change in changes { change.event == event }
    invariant every other: Name {
      changes.count_of(Change { publisher: other, event })
        == if not _rest.has(other)
            and (old @replicas).get(other) is some(earlier)
            and earlier.pulse.is_down != (earlier.pulse.silent_ticks >= patience) {
              1
            } else {
              0
            }
    }

    if held.pulse.rejudge(patience) { changes.push(Change { publisher: name, event }) }
  }

  changes.sort_by(change => change.publisher)
  proof mirror.one_report_each_is_exact(changes, event, old self, self)
  changes
}

// Takes in a digest's heartbeats, and returns who has come up.
pub fn View.hear_digest(edit self, digest: Digest) -> List<Change> {
  claim @has_facts_of(old self) and @own() == (old self).own() and @is_no_older_than(old self)
  claim mirror.are_exact(result, old self, self)
  claim signs.are_counted(old self, self)
    and signs.has_heard_entries(old self, self, digest.sender, digest.entries)

  sender = digest.sender
  var changes = @hear(sender.publisher, sender.position.generation, sender.heartbeat)
  for index, entry in digest.entries {
    invariant signs.are_counted(old self, self)
    invariant signs.has_heard_entries(old self, self, sender, digest.entries[..index])
    invariant @has_facts_of(old self)
    invariant mirror.are_exact(changes, old self, self)

    spec before = self
    more = @hear(entry.publisher, entry.position.generation, entry.heartbeat)
    proof mirror.exact_changes_add_up(changes, more, old self, before, self)
    changes.append(more)
  }

  changes
}

// A heartbeat only counts for another node's run, and only for the run that's held.
fn View.hear(
  edit self,
  publisher: Name,
  generation: Generation,
  heartbeat: Heartbeat,
) -> List<Change> {
  claim @has_facts_of(old self) and @own() == (old self).own()
  claim every name: Name {
    name == publisher or @replicas.get(name) == (old @replicas).get(name)
  }

  claim mirror.are_exact(result, old self, self)
  claim signs.are_counted(old self, self)
  claim if publisher != @owner and (old @replicas).get(publisher) is some(earlier) {
    @replicas.get(publisher)?.pulse.heartbeat
      == if earlier.generation == generation {
        max(earlier.pulse.heartbeat, heartbeat)
      } else {
        earlier.pulse.heartbeat
      }
  }

  // 0 is never newer, which saves the lookup in a cluster that doesn't tick.
  if heartbeat == 0 or publisher == @owner { return [] }
  edit held = @replicas.get(publisher) else return []
  if held.generation != generation { return [] }
  if held.pulse.hear(heartbeat) { [Change { publisher, event: :up }] } else { [] }
}

pub fn View.has_ended(self, publisher: Name, generation: Generation) -> Bool {
  @ended.get(publisher) is some(latest) and generation <= latest
}

// Whether this is news that the owner's own run has ended. It isn't to one that has left.
pub fn View.is_ended_by(self, end: End) -> Bool {
  not @has_left and end.publisher == @owner and end.generation >= @own().generation
}

// Takes in a whole message of updates. The ends go first, so that no fact of an ended run gets in.
pub fn View.apply_message(edit self, ends: [End], shares: [Share]) -> List<Change> {
  claim @owner == old @owner and @own() == (old self).own()
  claim @is_no_older_than(old self)
  claim @has_added_ends(old self, ends)
  claim @comes_from(old self, shares)
  claim signs.are_counted(old self, self) and signs.has_heard_shares(old self, self, shares)
  claim mirror.are_exact(result, old self, self)
  claim every share in shares { @has_used(share, old self) }
  claim every name: Name {
    every source: Replica {
      if (old self).follows(name, source) and all_follow(shares, name, source) {
        @follows(name, source)
      }
    }
  }

  departures = @end_runs(ends)
  spec remaining = self
  changes = @apply_shares(shares)
  proof mirror.exact_changes_add_up(departures, changes, old self, remaining, self)
  departures + changes
}

// Takes in news of ends, and returns what they changed, in order.
pub fn View.end_runs(edit self, ends: [End]) -> List<Change> {
  claim @has_only_lost_runs_of(old self) and @is_no_older_than(old self)
  claim mirror.are_exact(result, old self, self)
  claim @has_added_ends(old self, ends)

  var changes = List<Change>()
  for index, end in ends {
    invariant @has_only_lost_runs_of(old self)
    invariant mirror.are_exact(changes, old self, self)
    invariant @has_added_ends(old self, ends[..index])

    if end.publisher == @owner { continue }
    spec before = self
    more = @end_run(end)
    proof mirror.exact_changes_add_up(changes, more, old self, before, self)
    changes.append(more)
  }

  changes
}

fn View.end_run(edit self, end: End) -> List<Change> {
  proved require end.publisher != @owner
  claim @has_only_lost_runs_of(old self) and @is_no_older_than(old self)
  claim mirror.are_exact(result, old self, self)
  claim @has_added_ends(old self, [end])

  publisher = end.publisher
  if @has_ended(publisher, end.generation) { return [] }

  var changes = List<Change>()
  if @replicas.get(publisher) is some(held) and held.generation <= end.generation {
    report(edit changes, publisher, held.withdrawal(:left))
    @replicas.swap_remove(publisher)
  }

  @ended[publisher] = end.generation
  changes
}

// Takes in a message's shares, apart from those of the owner or of an ended run. Returns what they
// changed, in order.
pub fn View.apply_shares(edit self, shares: [Share]) -> List<Change> {
  claim @owner == old @owner and @own() == (old self).own() and identical(@ended, old @ended)
  claim @is_no_older_than(old self)
  claim @comes_from(old self, shares)
  claim signs.are_counted(old self, self) and signs.has_heard_shares(old self, self, shares)

  claim every name: Name {
    every source: Replica {
      if (old self).follows(name, source) and all_follow(shares, name, source) {
        @follows(name, source)
      }
    }
  }

  // The changes are exactly what happened.
  claim mirror.are_exact(result, old self, self)

  claim every share in shares { @has_used(share, old self) }

  // Shares from before a publisher's restart do nothing to it, and nor do other publishers'.
  claim every name, before in old @replicas {
    if every share in shares {
      share.publisher != name or share.delta.generation < before.generation
    } {
      @replicas.get(name) == before
    }
  }

  var changes = List<Change>()
  for index, share in shares {
    invariant @is_no_older_than(old self)
    invariant @comes_from(old self, shares)
    invariant signs.are_counted(old self, self)
    invariant signs.has_heard_shares(old self, self, shares[..index])
    invariant identical(@ended, old @ended) and @owner == old @owner and @own() == (old self).own()
    invariant every name: Name {
      every source: Replica {
        if (old self).follows(name, source) and all_follow(shares, name, source) {
          @follows(name, source)
        }
      }
    }

    invariant mirror.are_exact(changes, old self, self)
    invariant every done in shares[..index] { @has_used(done, old self) }

    if share.publisher == @owner or @has_ended(share.publisher, share.delta.generation) { continue }
    spec before = self
    more = @apply_facts_and_heartbeat(share)
    proof mirror.exact_changes_add_up(changes, more, old self, before, self)
    changes.append(more)
    proof progress_adds_up(old self, before, self)
    proof signs.one_more_share_is_heard(old self, before, self, shares, index)
    proof a_share_that_was_taken_was_used(share, old self, self)
    prove every done in shares[..index] { @has_used(done, old self) } by {
      a_share_stays_used(done, old self, before, self)
    }
  }

  changes
}

// Takes in all of one share. The facts go first, since a heartbeat only counts for a run that's
// held.
fn View.apply_facts_and_heartbeat(edit self, share: Share) -> List<Change> {
  proved require share.publisher != @owner
    and not @has_ended(share.publisher, share.delta.generation)
  claim @has_applied(share, old self) and mirror.are_exact(result, old self, self)
  claim signs.are_counted(old self, self)
  claim @replicas.get(share.publisher) is some(held)
    and held.pulse.heartbeat == max(
      signs.pulse_of(old self, share.publisher, held.generation).heartbeat,
      if held.generation == share.delta.generation { share.heartbeat } else { 0 },
    )

  var changes = @apply_facts(share)
  spec applied = self
  more = @hear(share.publisher, share.delta.generation, share.heartbeat)
  proof mirror.exact_changes_add_up(changes, more, old self, applied, self)
  changes.append(more)
  changes
}

// Takes in one share's generation and updates, which is how a publisher joins or restarts.
fn View.apply_facts(edit self, share: Share) -> List<Change> {
  proved require share.publisher != @owner
    and not @has_ended(share.publisher, share.delta.generation)
  claim @has_applied(share, old self) and mirror.are_exact(result, old self, self)
  claim every name, held in @replicas {
    held.pulse == signs.pulse_of(old self, name, held.generation)
  }

  var changes = List<Change>()
  publisher = share.publisher
  if not @replicas.has(publisher) {
    @replicas[publisher] = Replica.new(share.delta.generation)
    changes.push(Change { publisher, event: :joined })
  }

  report(edit changes, publisher, @replicas[publisher].apply(share.delta))
  changes
}

fn report(edit changes: List<Change>, publisher: Name, take events: List<Event>) {
  claim mirror.adds(changes, old changes, publisher, old events)

  for done, event in take events {
    invariant mirror.adds(changes, old changes, publisher, (old events)[..done])

    changes.push(Change { publisher, event })
  }
}
