// The terms of the claims about a view.
part of view

// What a view holds.

pub spec fn View.position(self, name: Name) -> Position? { @replicas.get(name)?.position() }

pub spec fn View.holds(self, name: Name, update: Update) -> Bool {
  @replicas.get(name) is some(held) and held.updates.has(update)
}

// It's the owner's own leaving, or the latest end that the view knows of for another publisher.
pub spec fn View.knows_of(self, end: End) -> Bool {
  if end.publisher == @owner {
    @has_left and end.generation == @own().generation
  } else {
    @ended.get(end.publisher) == end.generation
  }
}

// How it differs from an earlier one.

// No end is forgotten, and a replica is only lost or set back by the end of its run.
pub spec fn View.is_no_older_than(self, before: View) -> Bool {
  (every name, generation in before.ended { @has_ended(name, generation) })
    and every name, earlier in before.replicas {
      @has_ended(name, earlier.generation)
        or (@replicas.get(name) is some(later) and later.is_no_older_than(earlier))
    }
}

// It has got further than `before` with this publisher.
pub spec fn View.is_ahead_of(self, before: View, name: Name) -> Bool {
  @replicas.get(name) is some(held) and held.is_ahead_of(before.position(name))
}

// It differs from `before` only in pulses.
pub spec fn View.has_facts_of(self, before: View) -> Bool {
  identical(@ended, before.ended)
    and @owner == before.owner
    and @has_left == before.has_left
    and (every name, _ in @replicas { before.replicas.has(name) })
    and every name, earlier in before.replicas {
      @replicas.get(name) is some(later)
        and later.generation == earlier.generation
        and later.updates == earlier.updates
    }
}

// It has just the replicas of `before` whose runs it doesn't know to have ended.
pub spec fn View.has_only_lost_runs_of(self, before: View) -> Bool {
  (every name, held in @replicas { before.replicas.get(name) == held })
    and every name, earlier in before.replicas {
      @replicas.has(name) or @has_ended(name, earlier.generation)
    }
}

// It knows of just the ends that `before` did, and these, apart from any of its owner's.
pub spec fn View.has_added_ends(self, before: View, ends: [End]) -> Bool {
  every name: Name {
    every generation: Generation {
      @has_ended(name, generation)
        == (before.has_ended(name, generation)
          or (name != @owner
            and any end in ends { end.publisher == name and generation <= end.generation }))
    }
  }
}

// Each publisher's generation and each update that's held in it comes from `before` or from a
// share, and was of that same generation there. So nothing crosses a restart.
pub spec fn View.comes_from(self, before: View, shares: [Share]) -> Bool {
  every name, held in @replicas {
    was_held = before.replicas.get(name)?.generation == held.generation
    (was_held or any share in shares { share.is_about(name, held.generation) })
      and every update in held.updates {
        (was_held and before.holds(name, update)) or any share in shares {
          share.is_about(name, held.generation) and share.delta.updates.has(update)
        }
      }
  }
}

// This has reached the generation of another node's share. If the share started just where `before`
// had got to, this has got further, and has taken all of it.
pub spec fn View.has_used(self, share: Share, before: View) -> Bool {
  if share.publisher == before.owner or @has_ended(share.publisher, share.delta.generation) {
    return true
  }

  held = @replicas.get(share.publisher) else return false
  delta = share.delta
  held.generation >= delta.generation
    and if delta.is_well_formed() and delta.advances(before.position(share.publisher)) {
      @is_ahead_of(before, share.publisher)
        and (held.generation > delta.generation or held.version() >= last_version(delta.updates))
    } else {
      true
    }
}

// This is `before` with one share taken in, and no other publisher touched.
spec fn View.has_applied(self, share: Share, before: View) -> Bool {
  @owner == before.owner
    and identical(@ended, before.ended)
    and @is_no_older_than(before)
    and @comes_from(before, [share])
    and (every name, earlier in before.replicas {
      earlier.generation <= share.delta.generation or @replicas.get(name) == earlier
    })
    and (@replicas.get(share.publisher) is some(held) and held.has_taken(share.delta))
    and (every name: Name {
      name == share.publisher or @replicas.get(name) == before.replicas.get(name)
    })
    and every source: Replica {
      if before.follows(share.publisher, source) and share.delta.follows(source) {
        @follows(share.publisher, source)
      }
    }
}

// Whether it's true to what was really published, and to the runs that really ended.

// The rule against gaps, for the publisher with this name, whose own replica is `source`.
pub spec fn View.follows(self, name: Name, source: Replica) -> Bool {
  if @replicas.get(name) is some(held) { held.follows(source) } else { true }
}

pub spec fn all_follow(shares: [Share], name: Name, source: Replica) -> Bool {
  every share in shares { share.publisher != name or share.delta.follows(source) }
}

// Each end that it knows of, its owner's included, follows from one of these.
pub spec fn View.knows_only(self, ends: [End]) -> Bool {
  (not @has_left or is_among(ends, @owner, @own().generation))
    and every name, generation in @ended { is_among(ends, name, generation) }
}

// One of the ends is of this run or a later one.
pub spec fn is_among(ends: [End], name: Name, generation: Generation) -> Bool {
  any end in ends { end.publisher == name and generation <= end.generation }
}
