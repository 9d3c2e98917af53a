// All that one node knows: its own facts, and a replica of each other publisher's.
import ./replica { Delta, Event, Generation, Position, Replica, Update }

// Identifies a node, and stays the same when it restarts.
pub type Name = Text where not it.is_empty()

pub data Change { publisher: Name, event: Event }

// One publisher's part of a message.
pub data Share { publisher: Name, delta: Delta }

pub type View { pub readonly owner: Name, pub readonly replicas: Map<Name, Replica> }
  claim @replicas.has(@owner)

pub fn View.new(owner: Name, generation: Generation) -> View {
  var replicas = Map<Name, Replica>()
  replicas[owner] = Replica.new(generation)
  View { owner, replicas }
}

pub fn View.own(self) -> read Replica { @replicas[@owner] }

pub fn View.publish(edit self, key: Str, value: Str?) {
  claim @owner == old @owner and @own().is_no_older_than((old self).own())
  claim @own().generation == (old self).own().generation
  claim @own().get(key) == value
  claim every other: Text {
    other == key or @own().get(other) == (old self).own().get(other)
  }

  claim every name: Name {
    name == @owner or @replicas.get(name) == (old @replicas).get(name)
  }

  @replicas[@owner].publish(key, value)
}

// Takes in a message's shares, and returns what they changed, in order.
pub fn View.apply(edit self, shares: [Share]) -> List<Change> {
  claim @owner == old @owner and @own() == (old self).own()
  claim @is_no_older_than(old self)
  claim every name, _ in @replicas {
    (old @replicas).has(name) or any share in shares { share.publisher == name }
  }

  claim every name, held in @replicas {
    every update in held.updates {
      (old self).holds(name, update)
        or any share in shares { share.publisher == name and share.delta.updates.has(update) }
    }
  }

  claim every name: Name {
    every source: Replica {
      if (old self).follows(name, source) and all_follow(shares, name, source) {
        @follows(name, source)
      }
    }
  }

  // A share that starts where the view has got to is never dropped.
  claim every share in shares {
    if share.publisher != @owner
        and share.delta.is_well_formed()
        and share.delta.advances((old self).position(share.publisher)) {
      @is_ahead_of(old self, share.publisher)
    }
  }

  // Shares from before a publisher's restart do nothing to it, and nor do other publishers'.
  claim every name, before in old @replicas {
    if every share in shares {
      share.publisher != name or share.delta.generation < before.generation
    } {
      @replicas.get(name) == before
    }
  }

  var changes = List<Change>()
  for index, share in shares {
    invariant @is_no_older_than(old self)
    invariant every done in shares[..index] {
      if done.publisher != @owner
          and done.delta.is_well_formed()
          and done.delta.advances((old self).position(done.publisher)) {
        @is_ahead_of(old self, done.publisher)
      }
    }

    publisher = share.publisher
    if publisher == @owner { continue }
    if not @replicas.has(publisher) {
      @replicas[publisher] = Replica.new(share.delta.generation)
      changes.push(Change { publisher, event: :joined })
    }

    events = @replicas[publisher].apply(share.delta)
    for event in take events { changes.push(Change { publisher, event }) }
  }

  changes
}

pub spec fn View.position(self, name: Name) -> Position? { @replicas.get(name)?.position() }

// It has got further than `before` with this publisher.
pub spec fn View.is_ahead_of(self, before: View, name: Name) -> Bool {
  @replicas.get(name) is some(held) and held.is_ahead_of(before.position(name))
}

pub spec fn View.holds(self, name: Name, update: Update) -> Bool {
  @replicas.get(name) is some(held) and held.updates.has(update)
}

pub spec fn View.is_no_older_than(self, before: View) -> Bool {
  every name, earlier in before.replicas {
    @replicas.get(name) is some(later) and later.is_no_older_than(earlier)
  }
}

// The rule against gaps, for the publisher with this name, whose own replica is `source`.
pub spec fn View.follows(self, name: Name, source: Replica) -> Bool {
  if @replicas.get(name) is some(held) { held.follows(source) } else { true }
}

pub spec fn all_follow(shares: [Share], name: Name, source: Replica) -> Bool {
  every share in shares { share.publisher != name or share.delta.follows(source) }
}

pub spec fn Share.is_cut_from(self, sender: View) -> Bool {
  sender.replicas.get(@publisher) is some(held) and @delta.is_cut_from(held)
}

proof fn publishing_or_restarting_leaves_no_gap(
  reader: View,
  name: Name,
  before: Replica,
  after: Replica,
) {
  about reader.follows(name, after), after.is_no_older_than(before)

  require after.is_no_older_than(before) and reader.follows(name, before)

  claim reader.follows(name, after)
}
