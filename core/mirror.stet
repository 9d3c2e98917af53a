// The terms of the claim that the reported changes are exactly what happened to a view. They follow
// one key of one publisher, as a caller would who was told nothing but the changes.
import ./replica { Event, Replica }
import ./view { Change, Name, View }

pub type Standing = stranger | up | down

pub type Seen =
  | known(Standing, Text?)  // With the key's value. A stranger's is one that's about to be deleted.
  | misreported             // A change did nothing, or was out of turn. No later one undoes this.

pub spec fn standing_of(held: Replica) -> Standing {
  if held.pulse.is_down { :down } else { :up }
}

pub spec fn in_replica(held: Replica, key: Str) -> Seen { :known(standing_of(held), held.get(key)) }

pub spec fn in_view(view: View, publisher: Name, key: Str) -> Seen {
  if view.replicas.get(publisher) is some(held) {
    in_replica(held, key)
  } else {
    :known(:stranger, none)
  }
}

pub spec fn after_event(seen: Seen, event: Event, key: Str) -> Seen {
  :known(standing, value) = seen else return :misreported
  match event {
    :joined if standing is :stranger and value is none => :known(:up, none)
    :restarted if standing is not :stranger => :known(:up, value)
    :left if standing is not :stranger => :known(:stranger, value)
    :down if standing is :up => :known(:down, value)
    :up if standing is :down => :known(:up, value)
    :set(changed, _) | :deleted(changed) if changed != key => seen
    :set(_, text) if standing is not :stranger and value != text => :known(standing, text)
    :deleted(_) if value is not none => :known(standing, none)
    else => :misreported
  }
}

pub spec fn after_events(start: Seen, events: [Event], key: Str) -> Seen {
  last = events.last() else return start
  after_event(after_events(start, events[..events.size - 1], key), last, key)
}

pub spec fn after_changes(start: Seen, changes: [Change], publisher: Name, key: Str) -> Seen {
  last = changes.last() else return start
  seen = after_changes(start, changes[..changes.size - 1], publisher, key)
  if last.publisher == publisher { after_event(seen, last.event, key) } else { seen }
}

// Each change makes a difference, and together they turn the one view into the other. A known
// publisher is reported as left just when its run ended, and otherwise as restarted just when its
// generation rose.
pub spec fn are_exact(changes: [Change], before: View, after: View) -> Bool {
  (every name: Name {
    every key: Text {
      after_changes(in_view(before, name, key), changes, name, key) == in_view(after, name, key)
    }
  })
    and every name, earlier in before.replicas {
      has_gone = after.has_ended(name, earlier.generation)
      changes.has(Change { publisher: name, event: :left }) == has_gone
        and (has_gone
          or (after.replicas.get(name) is some(later)
            and changes.has(Change { publisher: name, event: :restarted })
              == (later.generation > earlier.generation)))
    }
}

// The changes say what the earlier ones did, and then what these events say of one publisher.
pub spec fn adds(changes: [Change], earlier: [Change], publisher: Name, events: [Event]) -> Bool {
  every name: Name {
    restart = Change { publisher: name, event: :restarted }
    departure = Change { publisher: name, event: :left }
    changes.has(restart) == (earlier.has(restart) or (name == publisher and events.has(:restarted)))
      and changes.has(departure)
        == (earlier.has(departure) or (name == publisher and events.has(:left)))
      and every key: Text {
        every start: Seen {
          seen = after_changes(start, earlier, name, key)
          after_changes(start, changes, name, key)
            == if name == publisher { after_events(seen, events, key) } else { seen }
        }
      }
  }
}

pub proof fn exact_changes_add_up(
  first: [Change],
  second: [Change],
  start: View,
  middle: View,
  end: View,
) {
  require are_exact(first, start, middle) and middle.is_no_older_than(start)
  require are_exact(second, middle, end) and end.is_no_older_than(middle)
  require middle.has_only_lost_runs_of(start) or identical(end.ended, middle.ended)
  claim are_exact(first + second, start, end)

  prove every name: Name {
    every key: Text {
      after_changes(in_view(start, name, key), first + second, name, key) == in_view(end, name, key)
    }
  } by {
    changes_replay_in_turn(in_view(start, name, key), first, second, name, key)
  }
}

proof fn changes_replay_in_turn(
  start: Seen,
  first: [Change],
  second: [Change],
  name: Name,
  key: Str,
) {
  claim after_changes(start, first + second, name, key)
    == after_changes(after_changes(start, first, name, key), second, name, key)
}

pub proof fn one_report_each_is_exact(changes: [Change], event: Event, before: View, after: View) {
  require event is :down | :up
  require after.has_facts_of(before) and every change in changes { change.event == event }
  require every name: Name {
    times = changes.count_of(Change { publisher: name, event })
    if is_down(after, name) == is_down(before, name) {
      times == 0
    } else {
      times == 1 and is_down(after, name) == (event is :down)
    }
  }

  claim are_exact(changes, before, after)

  prove every name: Name {
    every key: Text {
      after_changes(in_view(before, name, key), changes, name, key) == in_view(after, name, key)
    }
  } by {
    reports_replay_in_any_order(in_view(before, name, key), changes, event, name, key)
  }
}

pub spec fn is_down(view: View, name: Name) -> Bool {
  view.replicas.get(name) is some(held) and held.pulse.is_down
}

proof fn reports_replay_in_any_order(
  start: Seen,
  changes: [Change],
  event: Event,
  name: Name,
  key: Str,
) {
  spec times = changes.count_of(Change { publisher: name, event })

  require times <= 1 and every change in changes { change.event == event }

  claim after_changes(start, changes, name, key)
    == if times == 1 { after_event(start, event, key) } else { start }
}
