// The terms of the claim that the reported changes are exactly what happened to a view. They follow
// one key of one publisher, as a caller would who was told nothing but the changes.
import ./replica { Event, Replica }
import ./view { Change, Name, View }

pub type Seen =
  | unknown_publisher
  | absent
  | value(Text)
  | misreported  // A change wasn't news, or came before `joined`. No later one undoes this.

pub spec fn in_replica(held: Replica, key: Str) -> Seen {
  if held.get(key) is some(value) { :value(value) } else { :absent }
}

pub spec fn in_view(view: View, publisher: Name, key: Str) -> Seen {
  if view.replicas.get(publisher) is some(held) {
    in_replica(held, key)
  } else {
    :unknown_publisher
  }
}

pub spec fn after_event(seen: Seen, event: Event, key: Str) -> Seen {
  if seen is :misreported { return :misreported }
  if seen is :unknown_publisher {
    return if event is :joined { :absent } else { :misreported }
  }

  match event {
    :joined => :misreported
    :restarted | :down | :up => seen
    :set(changed, _) | :deleted(changed) if changed != key => seen
    :set(_, value) => if seen == :value(value) { :misreported } else { :value(value) }
    :deleted(_) => if seen is :absent { :misreported } else { :absent }
  }
}

pub spec fn after_events(start: Seen, events: [Event], key: Str) -> Seen {
  last = events.last() else return start
  after_event(after_events(start, events[..events.size - 1], key), last, key)
}

pub spec fn after_changes(start: Seen, changes: [Change], publisher: Name, key: Str) -> Seen {
  last = changes.last() else return start
  seen = after_changes(start, changes[..changes.size - 1], publisher, key)
  if last.publisher == publisher { after_event(seen, last.event, key) } else { seen }
}

// Each change is news, and together they turn the one view into the other. A known publisher is
// reported as restarted just when its generation rose.
pub spec fn are_exact(changes: [Change], before: View, after: View) -> Bool {
  (every name: Name {
    every key: Text {
      after_changes(in_view(before, name, key), changes, name, key) == in_view(after, name, key)
    }
  })
    and every name, earlier in before.replicas {
      after.replicas.get(name) is some(later)
        and changes.has(Change { publisher: name, event: :restarted })
          == (later.generation > earlier.generation)
    }
}

// The changes say what the earlier ones did, and then what these events say of one publisher.
pub spec fn adds(changes: [Change], earlier: [Change], publisher: Name, events: [Event]) -> Bool {
  every name: Name {
    restart = Change { publisher: name, event: :restarted }
    changes.has(restart) == (earlier.has(restart) or (name == publisher and events.has(:restarted)))
      and every key: Text {
        every start: Seen {
          seen = after_changes(start, earlier, name, key)
          after_changes(start, changes, name, key)
            == if name == publisher { after_events(seen, events, key) } else { seen }
        }
      }
  }
}
