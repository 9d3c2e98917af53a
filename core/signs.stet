// The terms of the claims that `silent_ticks` counts the ticks since a member's last sign of life.
import ./digest { Entry }
import ./payload { Share }
import ./pulse { Pulse }
import ./replica { Generation }
import ./view { Name, View }

// The owner has one more heartbeat, and everyone else one more tick of silence.
pub spec fn has_ticked(before: View, after: View) -> Bool {
  every name, held in after.replicas {
    (earlier, later) = (pulse_of(before, name, held.generation), held.pulse)
    if name == after.owner {
      later.heartbeat == earlier.heartbeat + 1
    } else {
      later.heartbeat == earlier.heartbeat and later.silent_ticks == earlier.silent_ticks + 1
    }
  }
}

// Nobody has a new heartbeat, or a longer or shorter silence.
pub spec fn are_unchanged(before: View, after: View) -> Bool {
  every name, held in after.replicas {
    (earlier, later) = (pulse_of(before, name, held.generation), held.pulse)
    later.heartbeat == earlier.heartbeat and later.silent_ticks == earlier.silent_ticks
  }
}

// Joining, restarting or a newer heartbeat ends a member's silence, and nothing else changes it.
pub spec fn are_counted(before: View, after: View) -> Bool {
  every name, held in after.replicas {
    if before.replicas.get(name) is some(earlier)
        and earlier.generation == held.generation
        and held.pulse.heartbeat <= earlier.pulse.heartbeat {
      held.pulse == earlier.pulse
    } else {
      held.pulse.silent_ticks == 0
    }
  }
}

// Each other run's heartbeat is the latest of the one that was held and those that a digest gives
// it.
pub spec fn has_heard_entries(before: View, after: View, sender: Entry, entries: [Entry]) -> Bool {
  every name, held in after.replicas {
    start = pulse_of(before, name, held.generation).heartbeat
    name == after.owner
      or held.pulse.heartbeat == max(
        max(start, beat_in(sender, name, held.generation)),
        latest_in_entries(entries, name, held.generation),
      )
  }
}

// The same for a message of updates.
pub spec fn has_heard_shares(before: View, after: View, shares: [Share]) -> Bool {
  every name, held in after.replicas {
    start = pulse_of(before, name, held.generation).heartbeat
    name == after.owner
      or held.pulse.heartbeat == max(start, latest_in_shares(shares, name, held.generation))
  }
}

// A run that isn't held has a new pulse.
pub spec fn pulse_of(view: View, name: Name, generation: Generation) -> Pulse {
  if view.replicas.get(name) is some(held) and held.generation == generation {
    held.pulse
  } else {
    Pulse {}
  }
}

spec fn beat_in(entry: Entry, name: Name, generation: Generation) -> Int {
  if entry.publisher == name and entry.position.generation == generation {
    entry.heartbeat
  } else {
    0
  }
}

spec fn latest_in_entries(entries: [Entry], name: Name, generation: Generation) -> Int {
  last = entries.last() else return 0
  max(
    latest_in_entries(entries[..entries.size - 1], name, generation),
    beat_in(last, name, generation),
  )
}

spec fn latest_in_shares(shares: [Share], name: Name, generation: Generation) -> Int {
  claim result == 0 or any share in shares { share.is_about(name, generation) }

  last = shares.last() else return 0
  earlier = latest_in_shares(shares[..shares.size - 1], name, generation)
  if last.is_about(name, generation) { max(earlier, last.heartbeat) } else { earlier }
}

pub proof fn one_more_share_is_heard(
  start: View,
  before: View,
  after: View,
  shares: [Share],
  index: Size,
) {
  require index < shares.size and has_heard_shares(start, before, shares[..index])
  require every done in shares[..index] { before.has_used(done, start) }
  require before.is_no_older_than(start) and after.is_no_older_than(before)
  require start.owner == before.owner == after.owner

  spec share = shares[index]

  require every name: Name {
    name == share.publisher or after.replicas.get(name) == before.replicas.get(name)
  }

  require after.replicas.get(share.publisher) is some(held)
    and held.pulse.heartbeat == max(
      pulse_of(before, share.publisher, held.generation).heartbeat,
      if held.generation == share.delta.generation { share.heartbeat } else { 0 },
    )

  claim has_heard_shares(start, after, shares[..index + 1])
}
