// The terms of the claims about a node.
part of gossip

// Publishing.

// This is `before` with one of its own facts set or deleted, and nothing else changed. A change
// takes the next version, which is how peers come to ask for it.
spec fn Node.has_published(self, before: Node, key: Str, value: Str?) -> Bool {
  (own, own_before) = (@view.own(), before.view.own())
  @get(@name(), key) == value
    and (every other: Text {
      other == key or @get(@name(), other) == before.get(@name(), other)
    })
    and own.generation == own_before.generation
    and own.pulse == own_before.pulse
    and identical(@view.ended, before.view.ended)
    and @view.has_left == before.view.has_left
    and own.is_no_older_than(own_before)
    and own.version() == own_before.version() + (if own_before.get(key) == value { 0 } else { 1 })
    and every name: Name {
      name == @name() or @view.replicas.get(name) == before.view.replicas.get(name)
    }
}

// Receiving a digest.

// The peer has got further with this node's name than this node has, in that generation.
spec fn Node.is_superseded(self, peer: Digest, generation: Generation) -> Bool {
  any entry in [peer.sender] + peer.entries {
    entry.publisher == @name()
      and entry.position > @view.own().position()
      and entry.position.generation == generation
  }
}

// It has taken in the digest's heartbeats, and changed no fact.
spec fn Node.has_only_heard(self, peer: Digest, before: View) -> Bool {
  @view.has_facts_of(before) and signs.has_heard_entries(before, @view, peer.sender, peer.entries)
}

// The replies are the updates that the peer needs, and then this node's digest for an opening.
spec fn Node.has_answered(self, peer: Digest, is_opening: Bool, replies: [List<u8>]) -> Bool {
  if not is_opening { return traffic.meet_needs(replies, @view, peer, @budget) }

  answer = replies.last() else return false
  traffic.meet_needs(replies[..replies.size - 1], @view, peer, @budget) and any digest: Digest {
    wire.spells(answer, :answer(digest)) and digest.describes(@view) and digest.asks_enough()
  }
}

// Receiving updates.

// This node hasn't left, and one of the ends is of its run or a later one.
spec fn Node.is_removed(self, ends: [End]) -> Bool {
  not @view.has_left and any end in ends {
    end.publisher == @view.owner and end.generation >= @view.own().generation
  }
}

// A message of updates gives this generation for the name, and no higher one.
spec fn is_highest_given(generation: Generation, name: Name, ends: [End], shares: [Share]) -> Bool {
  (ends.has(End { publisher: name, generation })
      or any share in shares { share.is_about(name, generation) })
    and (every end in ends { end.publisher != name or end.generation <= generation })
    and every share in shares {
      share.publisher != name or share.delta.generation <= generation
    }
}

// The message has no ends, and some shares, but none whose publisher this node could list.
spec fn Node.are_only_long_names(self, ends: [End], shares: [Share]) -> Bool {
  ends.is_empty()
    and not shares.is_empty()
    and every share in shares { wire.budget_for_name(share.publisher) > @budget }
}

// These are just the publishers whose names are too long, so none is skipped without a word.
spec fn Node.are_skipped(self, names: [Name], shares: [Share]) -> Bool {
  every name: Name {
    names.has(name)
      == (wire.budget_for_name(name) > @budget and shares.any(share => share.publisher == name))
  }
}

// It has learned of just the message's ends, and nothing has crossed a restart. It has heard and
// used each share whose publisher it can list, whatever else is in the message.
spec fn Node.has_taken(self, ends: [End], shares: [Share], before: View) -> Bool {
  @view.has_added_ends(before, ends)
    and @view.comes_from(before, shares)
    and signs.has_heard_shares(before, @view, shares.filter(share => @can_list(share.publisher)))
    and every share in shares {
      wire.budget_for_name(share.publisher) > @budget or @view.has_used(share, before)
    }
}

// Receiving anything.

// The step of proved.stet's induction. Each of its three rules still holds of the view, if it held
// before and holds of the message.
spec fn Node.keeps_cluster_rules(self, before: View, bytes: [u8]) -> Bool {
  makes_up_no_end = every true_ends: List<End> {
    if before.knows_only(true_ends) and traffic.sends_only_true_ends(bytes, true_ends) {
      @view.knows_only(true_ends)
    }
  }

  leaves_no_gap = every name: Name {
    every source: Replica {
      if before.follows(name, source) and traffic.follows(bytes, name, source) {
        @view.follows(name, source)
      }
    }
  }

  could_relay = needs.can_relay_view(@budget, before) and traffic.can_relay_message(@budget, bytes)
  makes_up_no_end and leaves_no_gap and (not could_relay or needs.can_relay_view(@budget, @view))
}
