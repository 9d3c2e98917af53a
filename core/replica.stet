// What one node holds of one publisher's facts. A publisher keeps its own facts in the same way.
import ./mirror
import ./pulse { Pulse }

// Numbers a publisher's runs. Each restart has a higher one.
pub type Generation = Int where it >= 0

// Numbers a publisher's updates within a generation, from 1. To be at version 0 is to hold none.
pub type Version = Int where it >= 0

// How far a node has got with one publisher. A later generation is further, whatever the versions.
pub data Position { generation: Generation, version: Version }

pub Position is Ordered

// An update with no value deletes its key.
pub data Update { version: Version, key: Text, value: Text? }

// The updates that the sender holds past the version `after`, oldest first. It may stop early, but
// it skips none.
pub data Delta { generation: Generation, after: Version, updates: List<Update> }

// Something that happened to a node's view of one publisher.
pub type Event =
  | joined           // The node hadn't heard of the publisher before, or it had left.
  | restarted        // A `deleted` follows for each fact from before the restart.
  | set(Text, Text)  // A key, and its new value.
  | deleted(Text)
  | down  // The node's patience with the publisher has run out. Its facts stay.
  | up    // It was down, and a newer heartbeat has arrived or the patience was raised enough.
  | left  // Its run has ended. A `deleted` follows for each of its facts.

// Holds the latest known update of each key, oldest first. An overwritten update is dropped, so it
// can't be sent. A deletion is kept, since a peer may still hold the value.
pub type Replica {
  pub readonly generation: Generation,
  pub readonly updates: List<Update>,
  pub pulse: Pulse = Pulse {},
}
  claim is_ascending(@updates)
  claim every update in @updates { 0 < update.version <= last_version(@updates) }
  claim every i in 0..@updates.size {
    every j in 0..i { @updates[j].key != @updates[i].key }
  }

pub fn Replica.new(generation: Generation) -> Replica { Replica { generation, updates: [] } }

pub fn Replica.version(self) -> Version { @updates.last()?.version else 0 }

pub fn Replica.position(self) -> Position {
  Position { generation: @generation, version: @version() }
}

pub fn Replica.get(self, key: Str) -> Str? {
  claim every update in @updates {
    if update.key == key { result == update.value }
  }

  claim result is none or any update in @updates { update.key == key }

  update = try @updates.first_where(update => update.key == key)
  try update.value
}

pub fn Replica.facts(self) -> Map<Text, Text> {
  claim every key: Text { result.get(key) == @get(key) }

  var facts = Map<Text, Text>()
  for update in @updates {
    if update.value is some(value) { facts[update.key] = value }
  }

  facts
}

// Gives a change the next version, unless it changes nothing. Only the publisher may call this.
pub fn Replica.publish(edit self, key: Str, value: Str?) {
  claim @generation == old @generation and @pulse == old @pulse
  claim @is_no_older_than(old self)
  claim @get(key) == value
  claim every update in @updates {
    (old @updates).has(update) or (update.key == key and update.value == value)
  }

  claim every other: Text { other == key or @get(other) == (old self).get(other) }
  claim if (old self).get(key) == value {
    self == old self
  } else {
    @version() == (old self).version() + 1
  }

  if @get(key) != value { @record(Update { version: @version() + 1, key, value }) }
}

// Takes in what's new in a delta, and returns what that changed. The delta may be late, repeated or
// meant for another node.
pub fn Replica.apply(edit self, delta: Delta) -> List<Event> {
  claim @is_no_older_than(old self)
  claim @generation == max(old @generation, delta.generation)
  claim if delta.generation < old @generation { self == old self }
  claim every update in @updates { (old @updates).has(update) or delta.updates.has(update) }
  claim if delta.generation > old @generation {
    every update in @updates { delta.updates.has(update) }
  }

  claim every source: Replica {
    if (old self).follows(source) and delta.follows(source) { @follows(source) }
  }

  // The events are exactly what happened.
  claim every key: Text {
    mirror.after_events(mirror.in_replica(old self, key), result, key)
      == mirror.in_replica(self, key)
  }

  claim result.has(:restarted) == (@generation > old @generation) and not result.has(:left)
  claim @pulse == if @generation > old @generation { Pulse {} } else { old @pulse }

  claim @has_taken(delta)

  if delta.generation < @generation { return [] }
  var events = List<Event>()
  if delta.generation > @generation { events = @restart(delta.generation) }

  // These updates would leave a gap. The next digest asks for them again.
  if delta.after > @version() { return events }

  for index, update in delta.updates {
    // The updates come oldest first, so there's no gap even partway through them.
    invariant every source: Replica {
      if (old self).follows(source) and delta.follows(source) { @follows(source) }
    }

    if update.version <= @version() { continue }
    if @get(update.key) != update.value { events.push(update.event()) }
    spec before = self
    @record(update)
    prove every source: Replica {
      if before.follows(source) and delta.follows(source) { @follows(source) }
    } by {
      the_next_update_leaves_no_gap(before, self, delta, index, source)
    }
  }

  events
}

fn Replica.restart(edit self, generation: Generation) -> List<Event> {
  claim self == Replica.new(generation) and result.first() == :restarted and not result.has(:left)
  claim every key: Text {
    mirror.after_events(mirror.in_replica(old self, key), result, key) == :known(:up, none)
  }

  events = @withdrawal(:restarted)
  self = Replica.new(generation)
  events
}

// What to report when this replica is dropped: the cause, and then the deletion of each fact.
pub fn Replica.withdrawal(self, cause: Event) -> List<Event> {
  require cause is :restarted | :left
  spec standing = if cause is :left { mirror.Standing.stranger } else { mirror.Standing.up }
  claim result.first() == cause and every event in result[1..] { event is :deleted(_) }
  claim every key: Text {
    mirror.after_events(mirror.in_replica(self, key), result, key) == :known(standing, none)
  }

  var events: List<Event> = [cause]
  facts = @facts()
  for key, _ in facts {
    invariant every other: Text {
      mirror.after_events(mirror.in_replica(self, other), events, other)
        == :known(standing, if _rest.has(other) { @get(other) } else { none })
    }

    events.push(:deleted(key))
  }

  events
}

fn Update.event(self) -> Event {
  if @value is some(value) { :set(@key, value) } else { :deleted(@key) }
}

fn Replica.record(edit self, take update: Update) {
  require update.version > @version()
  claim @generation == old @generation and @version() == old update.version
  claim @updates.has(old update)
  claim every key: Text {
    @get(key) == if key == old update.key { old update.value } else { (old self).get(key) }
  }

  claim every held in old @updates { held.key == old update.key or @updates.has(held) }
  claim every held in @updates {
    held == old update or (held.key != old update.key and (old @updates).has(held))
  }

  @updates.retain(held => held.key != update.key)
  @updates.push(update)
}

pub fn Replica.updates_after(self, version: Version) -> [Update] {
  claim is_ascending(result)
  claim result.size == @updates.count(update => update.version > version)
  claim every update in result { update.version > version and @updates.has(update) }
  claim every update in @updates { update.version <= version or result.has(update) }

  @updates[@updates.partition_point(update => update.version <= version)..]
}

// The claims are written in these terms.

pub spec fn is_ascending(updates: [Update]) -> Bool {
  every i in 0..updates.size {
    every j in 0..i { updates[j].version < updates[i].version }
  }
}

pub spec fn last_version(updates: [Update]) -> Int {
  if updates.size == 0 { 0 } else { updates[updates.size - 1].version }
}

// It's in a later generation. Or else all that it has gained is newer than all that it had, and all
// that it has lost was overwritten.
pub spec fn Replica.is_no_older_than(self, before: Replica) -> Bool {
  if @generation != before.generation { return @generation > before.generation }
  @version() >= before.version()
    and (every update in @updates {
      before.updates.has(update) or update.version > before.version()
    })
    and every update in before.updates { @has_reached(update) }
}

// The rule against gaps. `source` is the publisher's own replica, so its updates are the ones that
// are still current. This has each of those up to its version, and nothing else but updates
// that the source has overwritten.
pub spec fn Replica.follows(self, source: Replica) -> Bool {
  if @generation != source.generation { return @generation < source.generation }
  is_gapless(@updates, 0, source)
}

// The same rule for a delta, over the versions that it spans.
pub spec fn Delta.follows(self, source: Replica) -> Bool {
  if @generation != source.generation { return @generation < source.generation }
  is_ascending(@updates) and is_gapless(@updates, @after, source)
}

pub spec fn is_gapless(updates: [Update], after: Int, source: Replica) -> Bool {
  (every update in updates { source.has_reached(update) }) and every current in source.updates {
    if after < current.version <= last_version(updates) { updates.has(current) }
  }
}

// Whether this holds the update, or a later one of the same key.
pub spec fn Replica.has_reached(self, update: Update) -> Bool {
  any held in @updates {
    held == update or (held.key == update.key and held.version > update.version)
  }
}

// It has the delta's generation or a later one, and a delta that left no gap was taken to its end.
pub spec fn Replica.has_taken(self, delta: Delta) -> Bool {
  if @generation != delta.generation { return @generation > delta.generation }
  delta.after > @version() or every update in delta.updates { update.version <= @version() }
}

// The versions rise, starting from `after`.
pub spec fn Delta.is_well_formed(self) -> Bool {
  is_ascending(@updates) and every update in @updates { update.version > @after }
}

// Whether this has the first few of the updates that are held past its `after`.
pub spec fn Delta.is_cut_from(self, held: Replica) -> Bool {
  @generation == held.generation
    and is_ascending(@updates)
    and (every update in @updates { update.version > @after and held.updates.has(update) })
    and every update in held.updates {
      if @after < update.version <= last_version(@updates) { @updates.has(update) }
    }
}

// Whether a peer at this position lacks something that this holds. With none, it lacks everything.
pub spec fn Replica.is_ahead_of(self, peer: Position?) -> Bool {
  if peer is some(position) { position < @position() } else { true }
}

// Whether this starts just where a peer at this position has got to, and takes it further.
pub spec fn Delta.advances(self, peer: Position?) -> Bool {
  if peer is some(position) and position.generation >= @generation {
    position.generation == @generation and @after == position.version and @updates.size > 0
  } else {
    @after == 0
  }
}

proof fn the_next_update_leaves_no_gap(
  before: Replica,
  after: Replica,
  delta: Delta,
  index: Size,
  source: Replica,
) {
  require before.follows(source) and delta.follows(source)
  require before.generation == delta.generation == after.generation
  require index < delta.updates.size and delta.after <= before.version()
  require every done in delta.updates[..index] { done.version <= before.version() }

  spec update = delta.updates[index]

  require before.version() < update.version == after.version() and after.updates.has(update)
  require every held in before.updates { held.key == update.key or after.updates.has(held) }
  require every held in after.updates { held == update or before.updates.has(held) }

  claim after.follows(source)
}
