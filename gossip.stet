// Spreads the facts that each node of a cluster publishes about itself, in messages of a limited
// size. This is the Scuttlebutt protocol. The same messages say who is alive, and who has gone. The
// caller ticks each node, picks the peers and carries the bytes.

pub module

import fnv
import random { Rng }
import ./core/digest { Digest, Entry }
import ./core/mirror
import ./core/needs
import ./core/payload { End, Share }
import ./core/pulse
import ./core/replica { Replica }
import ./core/response
import ./core/signs
import ./core/summary
import ./core/traffic
import ./core/view { View }
import ./core/wire

part core/node_terms

pub type Name = view.Name
pub type Generation = replica.Generation
pub type Version = replica.Version
pub type Position = replica.Position
pub type Change = view.Change
pub type Event = replica.Event
pub type Patience = pulse.Patience

// A UDP packet with this many bytes isn't fragmented on any IPv6 path.
pub const default_budget = 1200

// In ticks. The README says how large a cluster this suits.
pub const default_patience = 60

// One run of one member of a cluster.
pub type Node {
  pub readonly budget: Size,  // The most bytes in any message that this node makes.
  internal readonly view: View,
  rng: Rng,
}
  // Its digests can list every name that it knows, and its messages can carry each of its own
  // updates.
  claim every name, _ in @view.replicas { wire.budget_for_name(name) <= @budget }
  claim every update in @view.own().updates { wire.can_send(@budget, @view.owner, update) }
  claim every method { @budget == old @budget and @view.owner == old @view.owner }

  // Its patience is the last one that it was given.
  claim every method except [set_patience] { @patience() == (old self).patience() }

  // It never forgets that another's run has ended, and never holds that run or an earlier one.
  claim every method {
    every name, generation in old @view.ended { @view.has_ended(name, generation) }
  }
  claim every name, held in @view.replicas { not @view.has_ended(name, held.generation) }

pub data Received {
  replies: List<List<u8>>,   // Send each of these back to the peer, as a message of its own.
  changes: List<Change>,     // What happened to this node's view, in order.
  skipped: List<Name> = [],  // Publishers in the message whose names are too long for this node.
}

// A name or a fact is too large for the node's messages.
pub data TooLarge { needed_budget: Int }

TooLarge is Shown {
  fn text(self) -> Text {
    "that needs a gossip budget of at least {@needed_budget} bytes"
  }
}

// A node that has left takes no new facts.
pub data HasLeft {}

HasLeft is Shown {
  fn text(self) -> Text { "this node has left its cluster" }
}

// Only a member that the node holds as down can be removed.
pub data NotDown {}

NotDown is Shown {
  fn text(self) -> Text { "this node doesn't hold that member as down" }
}

// Why a message was refused. A generation is the highest of this node's name that the peer knows
// of, held or ended.
pub type Refusal =
  | malformed
  // All its updates are from publishers whose names are too long for this node's digests.
  | name_too_long(TooLarge)
  // The peer knows of another run with this node's name, and so would ignore this one's updates.
  // Stop if that's a live node. Otherwise start again with a generation above the one given here.
  | superseded(Generation)
  // This node's run was removed. Start again with a generation above the one given here.
  | removed(Generation)

Refusal is Shown {
  fn text(self) -> Text {
    match self {
      :malformed => "that isn't a gossip message"
      :name_too_long(reason) => "a publisher's name is too long: {reason}"
      :superseded(generation) =>
        "another run with this node's name has used generation {generation}"
      :removed(generation) => "this node was removed, and needs a generation above {generation}"
    }
  }
}

// Starts a node with no facts. The generation has to be higher than that of any earlier run with
// this name, so use a saved counter or the time.
pub fn Node.new(
  name: Name,
  generation: Generation,
  budget: Size = default_budget,
  patience: Patience = default_patience,
) -> Node fails TooLarge {
  claim fails == (wire.budget_for_name(name) > budget)
  claim if succeeds {
    result.budget == budget
      and result.name() == name
      and result.patience() == patience
      and result.view == View.new(name, generation, patience)
  }

  needed_budget = wire.budget_for_name(name)
  if needed_budget > budget { fail TooLarge { needed_budget } }
  Node {
    budget,
    view: View.new(name, generation, patience),
    rng: random.stream(fnv.hash_64(name), generation),
  }
}

pub fn Node.name(self) -> Str { @view.owner }

// Publishes a fact about this node. One that might not fit in a message is refused, since it would
// hold back every later update.
pub fn Node.set(edit self, key: Str, value: Str) fails TooLarge | HasLeft {
  claim fails == (@view.has_left or wire.budget_for_fact(@name(), key, value) > @budget)
  claim if succeeds { @has_published(old self, key, value) } else { identical(self, old self) }

  if @view.has_left { fail HasLeft {} }
  needed_budget = wire.budget_for_fact(@view.owner, key, value)
  if needed_budget > @budget { fail TooLarge { needed_budget } }
  @view.publish(key, value)
}

// Withdraws a fact about this node, if there is one.
pub fn Node.delete(edit self, key: Str) {
  claim @has_published(old self, key, none)

  @view.publish(key, none)
}

pub fn Node.get(self, publisher: Str, key: Str) -> Str? {
  (try @view.replicas.get(publisher)).get(key)
}

// Returns a copy of a publisher's facts, or none if this node hasn't heard of it or it has gone.
pub fn Node.facts(self, publisher: Str) -> Map<Text, Text>? {
  claim (result is none) == (@position(publisher) is none)
  claim if result is some(facts) {
    every key: Text { facts.get(key) == @get(publisher, key) }
  }

  @view.replicas.get(publisher)?.facts()
}

// The generation and version that this node's digests give for a publisher.
pub fn Node.position(self, publisher: Str) -> Position? {
  @view.replicas.get(publisher)?.position()
}

// This node, and every publisher that it has heard of and that hasn't gone, in order of name.
pub fn Node.publishers(self) -> List<Name> { @view.replicas.keys().sorted() }

// The publishers that this node doesn't hold as down, itself included, in order of name.
pub fn Node.up_members(self) -> List<Name> {
  claim every name: Name {
    result.has(name)
      == (@view.replicas.get(name) is some(held) and held.pulse.silent_ticks < @view.patience)
  }

  @publishers().filter(name => not @view.replicas[name].pulse.is_down)
}

// Call this once a round. It makes a new heartbeat, and returns a `down` for each member with which
// this node's patience has just run out, in order of name.
pub fn Node.tick(edit self) -> List<Change> {
  claim @view.has_facts_of(old @view) and signs.has_ticked(old @view, @view)
  claim mirror.are_exact(result, old @view, @view)
  claim every i in 1..result.size { result[i - 1].publisher <= result[i].publisher }

  @view.tick()
}

// How many ticks without a sign of life make a member down.
pub fn Node.patience(self) -> Patience { @view.patience }

// Takes effect at once, and the ticks that have passed still count. Returns a `down` or an `up` for
// each member that the new patience judges differently, in order of name.
pub fn Node.set_patience(edit self, patience: Patience) -> List<Change> {
  claim @patience() == patience
  claim @view.has_facts_of(old @view) and signs.are_unchanged(old @view, @view)
  claim mirror.are_exact(result, old @view, @view)
  claim every i in 1..result.size { result[i - 1].publisher <= result[i].publisher }
  claim if patience == old @view.patience { identical(self, old self) and result.is_empty() }

  @view.set_patience(patience)
}

// Ends this node's run. Keep exchanging so that the news gets out. The README says for how long.
pub fn Node.leave(edit self) {
  claim @view.has_left
  claim identical(@view.replicas, old @view.replicas) and identical(@view.ended, old @view.ended)
  claim if old @view.has_left { identical(self, old self) }

  @view.leave()
}

// Ends the run that this node holds of a down member. Returns `left`, and a `deleted` for each
// fact.
pub fn Node.remove(edit self, member: Str) -> List<Change> fails NotDown {
  claim succeeds == any name, held in old @view.replicas {
    name == member and held.pulse.silent_ticks >= @view.patience
  }

  claim if fails { identical(self, old self) }
  claim @view.has_only_lost_runs_of(old @view) and @view.has_left == old @view.has_left
  claim if succeeds {
    @position(member) is none and mirror.are_exact(result, old @view, @view)
  }

  claim every name, held in old @view.replicas {
    if succeeds and name == member {
      @view.has_added_ends(old @view, [End { publisher: name, generation: held.generation }])
    }
  }

  publisher = Name.of(member) else fail NotDown {}
  held = @view.replicas.get(publisher) else fail NotDown {}
  if not held.pulse.is_down { fail NotDown {} }
  @view.end_runs([End { publisher, generation: held.generation }])
}

// Returns a message to send to any peer. The replies that follow carry updates in both directions.
pub fn Node.start_exchange(edit self) -> List<u8> {
  claim never panics
  claim terminates
  claim result.size <= @budget
  claim identical(@view, old @view)
  claim any digest: Digest {
    wire.spells(result, :opening(digest)) and digest.describes(@view) and digest.asks_enough()
  }

  wire.encode(:opening(@digest()))
}

// Handles a peer's message. Messages may be lost, repeated or late. A refusal changes nothing.
pub fn Node.receive(edit self, bytes: [u8]) -> Received fails Refusal {
  // These hold whatever the bytes are.
  claim never panics
  claim terminates
  claim (fails :malformed) == (wire.decode(bytes) is none)
  claim if fails { identical(self, old self) }
  claim @view.is_no_older_than(old @view)
  claim @view.own() == (old @view).own() and @view.has_left == old @view.has_left
  claim signs.are_counted(old @view, @view)
  claim @keeps_cluster_rules(old @view, bytes)
  claim if succeeds {
    mirror.are_exact(result.changes, old @view, @view) and every reply in result.replies {
      reply.size <= @budget and traffic.is_cut_from(reply, @view)
    }
  }

  // A digest is answered, unless it shows that this run has been superseded.
  claim if wire.decode(bytes) is some(message) and message is :opening(peer) | :answer(peer) {
    if any generation: Generation { @is_superseded(peer, generation) } {
      fails :superseded(generation) and @is_superseded(peer, generation)
    } else {
      succeeds
        and @has_only_heard(peer, old @view)
        and @has_answered(peer, is_opening: message is :opening(_), result.replies)
    }
  }

  // Updates are taken, unless they end this run, or have nothing but names that are too long.
  claim if wire.decode(bytes) is some(:updates(ends, shares)) {
    if (old self).is_removed(ends) {
      fails :removed(generation) and is_highest_given(generation, @view.owner, ends, shares)
    } else if @are_only_long_names(ends, shares) {
      fails :name_too_long(_)
    } else {
      succeeds
        and result.replies.is_empty()
        and @has_taken(ends, shares, old @view)
        and @are_skipped(result.skipped, shares)
    }
  }

  message = wire.decode(bytes) else fail :malformed
  if @refusal(message) is some(reason) { fail reason }

  match message {
    :opening(peer) | :answer(peer) => {
      changes = @view.hear_digest(peer)
      var replies = response.updates_for(peer, @view, @budget, edit @rng)
      if message is :opening(_) { replies.push(wire.encode(:answer(@digest()))) }
      Received { replies, changes }
    }
    // Peers keep sending a publisher that this node can't list, so it mustn't hold back the rest.
    :updates(ends, shares) => {
      changes = @view.apply_message(ends, shares.filter(share => @can_list(share.publisher)))
      skipped = shares.map(share => share.publisher).filter(name => not @can_list(name))
      Received { replies: [], changes, skipped }
    }
  }
}

fn Node.can_list(self, name: Name) -> Bool { wire.budget_for_name(name) <= @budget }

fn Node.refusal(self, message: wire.Message) -> Refusal? {
  match message {
    :opening(peer) | :answer(peer) => {
      if @is_behind(peer.sender) { return :superseded(peer.sender.position.generation) }
      entry = try peer.entries.first_where(entry => @is_behind(entry))
      :superseded(entry.position.generation)
    }
    :updates(ends, shares) => {
      if @removal(ends, shares) is some(generation) { return :removed(generation) }
      if not ends.is_empty() { return none }
      needed_budget = try shares.map(share => wire.budget_for_name(share.publisher)).min()
      if needed_budget > @budget { :name_too_long(TooLarge { needed_budget }) } else { none }
    }
  }
}

// Whether the entry shows a run with this node's name that has got further than this one.
fn Node.is_behind(self, entry: Entry) -> Bool {
  entry.publisher == @view.owner and entry.position > @view.own().position()
}

// If the message ends this node's run, returns the highest generation that it gives for its name.
fn Node.removal(self, ends: [End], shares: [Share]) -> Generation? {
  claim (result is not none) == @is_removed(ends)
  claim if result is some(generation) { is_highest_given(generation, @view.owner, ends, shares) }

  latest_end = try ends.filter(end => @view.is_ended_by(end)).max_by(end => end.generation)
  own_shares = shares.filter(share => share.publisher == @view.owner)
  latest_share =
    own_shares.max_by(share => share.delta.generation) else return latest_end.generation
  max(latest_end.generation, latest_share.delta.generation)
}

fn Node.digest(edit self) -> Digest { summary.summarize(@view, @budget, edit @rng) }
