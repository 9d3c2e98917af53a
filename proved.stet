// The proofs that a digest never hides a gap and that gossip never stalls, for a whole cluster of
// real nodes. `Cluster` has a method for each thing that can happen, and each has to keep the
// type's claims, so they hold after any series of them.
import ./gossip { Generation, Name, Node, Patience, Received, Refusal }
import ./core/digest { Digest, Entry }
import ./core/needs { can_relay_view, is_owed }
import ./core/payload { End, Share }
import ./core/replica { Replica }
import ./core/traffic {
  can_relay_message, follows, is_cut_from, sends_only_true_ends, sends_only_what_is_needed,
  sends_successor_with_ends,
}
import ./core/view { View, is_among }
import ./core/wire

// No message ever leaves `sent`, and any of them can be delivered to anyone at any time. That
// covers a network that loses, repeats, delays and misdelivers them.
pub type Cluster {
  nodes: Map<Name, Node> = Map(),
  sent: List<List<u8>> = [],
  true_ends: List<End> = [],  // Each run that has left or been removed.
  shared_budget: Size?,       // This is none once any node has started with a different one.
}
  claim every name, node in @nodes { node.name() == name }

  // Every view, and every message that was ever sent, follows each publisher's own replica.
  claim every name: Name {
    every _, reader in @nodes { reader.view.follows(name, source_of(@nodes, name)) }
  }

  claim every name: Name {
    every bytes in @sent { follows(bytes, name, source_of(@nodes, name)) }
  }

  // If they've all had one budget, each can pass on any fact that `set` has accepted.
  claim if @shared_budget is some(budget) {
    (every _, node in @nodes { node.budget == budget and can_relay_view(budget, node.view) })
      and every bytes in @sent { can_relay_message(budget, bytes) }
  }

  // No end is made up, so a member is never dropped unless it left or somebody removed it.
  claim every _, node in @nodes { node.view.knows_only(@true_ends) }
  claim every bytes in @sent { sends_only_true_ends(bytes, @true_ends) }

// A publisher's own replica. One that hasn't started has published nothing.
spec fn source_of(nodes: Map<Name, Node>, name: Name) -> Replica {
  if nodes.get(name) is some(node) { node.view.own() } else { Replica.new(0) }
}

pub fn Cluster.new(budget: Size) -> Cluster { Cluster { shared_budget: budget } }

// Starts or restarts a node. The proof assumes that its generation rises.
pub fn Cluster.start(
  edit self,
  name: Name,
  generation: Generation,
  budget: Size,
  patience: Patience,
) {
  require not @nodes.has(name) or generation > @nodes[name].view.own().generation

  @nodes[name] = Node.new(name, generation, budget, patience)
  if @shared_budget != budget { @shared_budget = none }
}

pub fn Cluster.set(edit self, name: Name, key: Str, value: Str) {
  require @nodes.has(name)

  @nodes[name].set(key, value)
}

pub fn Cluster.delete(edit self, name: Name, key: Str) {
  require @nodes.has(name)

  @nodes[name].delete(key)
}

pub fn Cluster.tick(edit self, name: Name) {
  require @nodes.has(name)

  _ = @nodes[name].tick()
  prove every other: Name {
    source_of(@nodes, other).is_no_older_than(source_of(old @nodes, other))
  }
}

pub fn Cluster.set_patience(edit self, name: Name, patience: Patience) {
  require @nodes.has(name)

  _ = @nodes[name].set_patience(patience)
  prove every other: Name {
    source_of(@nodes, other).is_no_older_than(source_of(old @nodes, other))
  }
}

pub fn Cluster.leave(edit self, name: Name) {
  require @nodes.has(name)

  @nodes[name].leave()
  @true_ends.push(End { publisher: name, generation: @nodes[name].view.own().generation })
}

pub fn Cluster.remove(edit self, name: Name, member: Name) {
  require @nodes.has(name)

  generation = @nodes[name].position(member)?.generation else return
  _ = @nodes[name].remove(member)
  @true_ends.push(End { publisher: member, generation })
  prove (old @nodes)[name].view.knows_only(@true_ends) and is_among(@true_ends, member, generation)
  prove @nodes[name].view.has_added_ends((old @nodes)[name].view, [
    End { publisher: member, generation },
  ])
  prove @nodes[name].view.knows_only(@true_ends)
  prove every other: Name { source_of(@nodes, other) == source_of(old @nodes, other) }
}

pub fn Cluster.start_exchange(edit self, name: Name) {
  require @nodes.has(name)
  claim @sent.size == old @sent.size + 1
  claim every bytes in @sent[(old @sent).size..] { @hides_no_gap(@nodes[name], bytes) }

  @sent.push(@nodes[name].start_exchange())
  proof a_digest_hides_no_gap(self, name, @sent[@sent.size - 1])
}

pub fn Cluster.deliver(edit self, index: Size, name: Name) {
  require index < @sent.size and @nodes.has(name)

  // No honest message is refused, unless it tells of this node's removal, or the budgets differ and
  // its names are too long.
  claim succeeds
    or (fails :removed(_) and is_among(@true_ends, name, @nodes[name].view.own().generation))
    or (@shared_budget is none and fails :name_too_long(_))
  claim if succeeds and wire.decode(old @sent[index]) is some(:opening(_)) {
    @sent.size > old @sent.size
  }

  claim every bytes in @sent[(old @sent).size..] { @hides_no_gap(@nodes[name], bytes) }

  replies = @nodes[name].receive(@sent[index]).replies
  prove every bytes in replies { is_cut_from(bytes, @nodes[name].view) }
  prove every other: Name { source_of(@nodes, other) == source_of(old @nodes, other) }
  prove every other: Name { @nodes[name].view.follows(other, source_of(@nodes, other)) }

  prove if @shared_budget is some(budget) {
    can_relay_view(budget, @nodes[name].view)
      and every bytes in replies { can_relay_message(budget, bytes) }
  }

  prove @nodes[name].view.knows_only(@true_ends)
  prove every bytes in replies { sends_only_true_ends(bytes, @true_ends) }
  @sent.extend(replies)
  prove every bytes in replies { @hides_no_gap(@nodes[name], bytes) } by {
    a_digest_hides_no_gap(self, name, bytes)
  }
}

// If the bytes are a digest, its sender shows each value or deletion that's still current, up to
// the version that it gives for that publisher.
spec fn Cluster.hides_no_gap(self, sender: Node, bytes: [u8]) -> Bool {
  some(:opening(digest) | :answer(digest)) = wire.decode(bytes) else return true
  every entry in digest.entries {
    has_all_up_to(sender, entry, source_of(@nodes, entry.publisher))
  }
}

spec fn has_all_up_to(node: Node, entry: Entry, source: Replica) -> Bool {
  entry.position.generation != source.generation or every current in source.updates {
    current.version > entry.position.version
      or node.get(entry.publisher, current.key) == current.value
  }
}

// A node that has reached a publisher's own position has exactly its facts: none is missing, stale
// or made up.
pub proof fn the_same_position_means_the_same_facts(cluster: Cluster, reader: Name, name: Name) {
  require cluster.nodes.has(reader) and cluster.nodes.has(name)
  require cluster.nodes[reader].position(name) == cluster.nodes[name].position(name)
  claim every key: Text {
    cluster.nodes[reader].get(name, key) == cluster.nodes[name].get(name, key)
  }
}

// Gossip never stalls. If a reader's digest covers a publisher on which a peer is ahead of it, then
// the peer's first reply takes the reader further with some publisher, or tells it of an end that's
// new to it. That holds in either half of an exchange, unless the peer still holds a run that the
// reader knows to have ended, or knows that the reader's has.
pub fn a_reply_makes_progress(
  cluster: Cluster,
  reader_name: Name,
  peer_name: Name,
  digest: Digest,
  is_opening: Bool,
) -> Node {
  require cluster.nodes.has(reader_name) and cluster.nodes.has(peer_name)
  spec before = cluster.nodes[reader_name].view
  proved require cluster.shared_budget is not none and digest.describes(before)
  spec source = cluster.nodes[peer_name].view
  claim succeeds or source.has_ended(reader_name, before.own().generation)
  claim if not source.has_ended(reader_name, before.own().generation)
      and not is_stale(source, before)
      and any name: Name { digest.covers(name) and source.is_ahead_of(before, name) } {
    succeeds and has_learned(result.view, before, source)
  }

  var reader = copy cluster.nodes[reader_name], peer = copy cluster.nodes[peer_name]
  proof nobody_is_ahead_of_a_publisher(cluster, peer_name, reader_name)
  proof nobody_is_ahead_of_a_publisher(cluster, reader_name, peer_name)
  proof a_digest_gives_each_position(digest, before)
  prove every entry in [digest.sender] + digest.entries {
    entry.publisher != peer_name or entry.position <= source.own().position()
  }

  message: wire.Message = if is_opening { :opening(digest) } else { :answer(digest) }
  bytes = wire.encode(message)
  prove wire.spells(bytes, message)
  reply = peer.receive(bytes).replies.first() else return reader
  prove is_cut_from(reply, peer.view)
  prove if cluster.shared_budget is some(budget) { can_relay_message(budget, reply) }
  prove peer.view.has_facts_of(source)
  prove is_stale(peer.view, before) == is_stale(source, before)
  prove every end: End { peer.view.knows_of(end) == source.knows_of(end) }
  prove every name: Name {
    peer.view.is_ahead_of(before, name) == source.is_ahead_of(before, name)
  }

  take_reply(edit reader, reply, peer.view, digest)
  reader
}

fn take_reply(edit reader: Node, reply: [u8], sender: View, digest: Digest) {
  proved require is_cut_from(reply, sender) and can_relay_message(reader.budget, reply)
  proved require digest.describes(reader.view)
    and not sender.is_ahead_of(reader.view, reader.view.owner)
  proved require sender.owner != reader.view.owner or sender.has_left == reader.view.has_left
  spec before = old reader.view
  claim succeeds or sender.has_ended(before.owner, before.own().generation)
  claim if succeeds
      and sender.owner != before.owner
      and sends_only_what_is_needed(reply, sender, digest)
      and not is_stale(sender, before)
      and not sender.has_ended(before.owner, before.own().generation) {
    has_learned(reader.view, before, sender)
  }

  _ = reader.receive(reply)
  prove if sender.owner != before.owner
      and sends_only_what_is_needed(reply, sender, digest)
      and not is_stale(sender, before)
      and not sender.has_ended(before.owner, before.own().generation) {
    has_learned(reader.view, before, sender)
  } by {
    if wire.decode(reply) is some(:updates(ends, shares)) {
      if ends.size > 0 {
        prove is_owed(ends[0], sender, digest)
        an_end_that_is_owed_is_news(ends[0], sender, before, digest)
        prove reader.view.has_ended(ends[0].publisher, ends[0].generation)
      } else {
        prove shares.size > 0 and shares[0].is_cut_from(sender)
        prove shares[0].delta.advances(before.position(shares[0].publisher))
        only_a_node_that_is_ahead_can_advance_one(shares[0], sender, before)
        prove not reader.view.has_ended(shares[0].publisher, shares[0].delta.generation)
        prove reader.view.is_ahead_of(before, shares[0].publisher)
      }
    }
  }
}

// Whichever message of an exchange a node refuses, it's given the highest generation of its name
// that the peer knows of. The two are any nodes at all, so a clock may have gone back.
pub fn a_refusal_gives_the_highest_generation(
  take node: Node,
  take peer: Node,
  digest: Digest,
  is_opening: Bool,
  index: Size,
) -> Refusal? {
  proved require digest.describes(node.view)
  claim if result is some(:removed(generation) | :superseded(generation)) {
    is_highest_known(generation, old node.view.owner, old peer.view)
  }

  message: wire.Message = if is_opening { :opening(digest) } else { :answer(digest) }
  received = peer.receive(wire.encode(message)) catch _ { Received { replies: [], changes: [] } }
  messages = received.replies + [peer.start_exchange()]
  bytes = try messages.get(index)
  prove peer.view.has_facts_of(old peer.view)
  refusal_of(bytes, edit node, peer.view, digest)
}

fn refusal_of(bytes: [u8], edit node: Node, sender: View, digest: Digest) -> Refusal? {
  proved require digest.describes(node.view)
  proved require is_cut_from(bytes, sender) and sends_successor_with_ends(bytes, sender, digest)
  claim if result is some(:removed(generation) | :superseded(generation)) {
    is_highest_known(generation, old node.view.owner, sender)
  }

  _ = node.receive(bytes) catch refusal { return refusal }
  none
}

// The view knows of this generation of the name, held or ended, and of no higher one.
spec fn is_highest_known(generation: Generation, name: Name, view: View) -> Bool {
  generation == max(view.position(name)?.generation else -1, view.ended.get(name) else -1)
}

// No message ends a run that's later than all that its sender knows to have ended, and has got as
// far as its sender holds, whichever run the message was meant for.
pub fn a_warning_never_ends_a_later_run(edit node: Node, bytes: [u8], sender: View) {
  proved require is_cut_from(bytes, sender) and not sender.is_ahead_of(node.view, node.view.owner)
  proved require sender.owner != node.view.owner
    or sender.own().generation < node.view.own().generation
  proved require not sender.has_ended(node.view.owner, node.view.own().generation)
  claim succeeds or fails :name_too_long(_)

  _ = node.receive(bytes)
}

spec fn is_stale(peer: View, reader: View) -> Bool {
  any name, held in peer.replicas { reader.has_ended(name, held.generation) }
}

spec fn has_learned(after: View, before: View, peer: View) -> Bool {
  (any name: Name { after.is_ahead_of(before, name) }) or any end: End {
    peer.knows_of(end)
      and after.has_ended(end.publisher, end.generation)
      and not before.has_ended(end.publisher, end.generation)
  }
}

proof fn an_end_that_is_owed_is_news(end: End, peer: View, reader: View, digest: Digest) {
  require is_owed(end, peer, digest) and digest.describes(reader) and not is_stale(peer, reader)
  claim not reader.has_ended(end.publisher, end.generation)
  claim if end.publisher == reader.owner and peer.owner != reader.owner {
    end.generation >= reader.own().generation
  }
}

proof fn only_a_node_that_is_ahead_can_advance_one(share: Share, sender: View, reader: View) {
  require share.is_cut_from(sender) and share.delta.advances(reader.position(share.publisher))
  claim sender.is_ahead_of(reader, share.publisher)
}

proof fn a_digest_gives_each_position(digest: Digest, view: View) {
  require digest.describes(view)
  claim every name: Name {
    if digest.covers(name) { digest.position(name) == view.position(name) }
  }
}

proof fn nobody_is_ahead_of_a_publisher(cluster: Cluster, reader: Name, publisher: Name) {
  require cluster.nodes.has(reader) and cluster.nodes.has(publisher)
  claim not cluster.nodes[reader].view.is_ahead_of(cluster.nodes[publisher].view, publisher)
}

proof fn a_digest_hides_no_gap(cluster: Cluster, name: Name, bytes: [u8]) {
  require cluster.nodes.has(name) and is_cut_from(bytes, cluster.nodes[name].view)
  claim cluster.hides_no_gap(cluster.nodes[name], bytes)

  if wire.decode(bytes) is some(:opening(digest) | :answer(digest)) {
    sender = cluster.nodes[name]
    prove every entry in digest.entries {
      has_all_up_to(sender, entry, source_of(cluster.nodes, entry.publisher))
    } by {
      an_entry_hides_no_gap(sender, entry, source_of(cluster.nodes, entry.publisher))
    }
  }
}

proof fn an_entry_hides_no_gap(node: Node, entry: Entry, source: Replica) {
  require node.view.follows(entry.publisher, source)
    and node.position(entry.publisher) == entry.position
  claim has_all_up_to(node, entry, source)
}
