// Chooses the updates that go in a message. `find_lags` sees what a peer lacks, `rank` decides who
// goes first, and `fill` takes what fits.
import random { Rng }
import ./digest { Digest }
import ./needs { can_help, is_wanted }
import ./payload { Share }
import ./replica { Delta, Position, Replica, Update, Version, last_version }
import ./view { Name, View }
import ./wire

// One message in this many, on average, starts with a random publisher.
const lottery_odds = 8

// Which run of a publisher a peer holds, compared with the one that this node holds.
pub type PeerHolds = no_run | earlier_run | same_run

// How far a peer is behind on one publisher.
pub data Lag {
  publisher: Name,
  peer_holds: PeerHolds,
  after: Version,         // The peer has everything up to here.
  missing_updates: Size,  // Overwritten ones don't count, since they'll never be sent.
}

// Returns the shares of one message for the peer that sent this digest.
pub fn select(
  view: View,
  digest: Digest,
  take lags: List<Lag>,
  budget: Int,
  edit rng: Rng,
) -> List<Share> {
  require budget >= wire.empty_updates_size
  proved require are_lags(lags, view, digest)
  claim every share in result { share.is_cut_from(view) }
  claim wire.updates_size(result) <= budget

  // Each share is of use to the peer.
  claim every share in result {
    is_wanted(share.publisher, view, digest)
      and share.delta.advances(digest.position(share.publisher))
  }

  // Nothing that the peer could take next is left out, unless there's no room for it.
  claim every name, held in view.replicas {
    if is_wanted(name, view, digest) and held.is_ahead_of(digest.position(name)) {
      is_served(
        result,
        held,
        lag_of(name, held, digest.position(name)),
        budget - wire.updates_size(result),
      )
    }
  }

  // So a publisher that's too large for the budget never keeps the others from being sent.
  claim if can_help(budget, view, digest) { result.size > 0 }

  // After the first, which may have won the lottery, those furthest behind come first.
  claim are_ranked(result, view)

  // Nor do those shares take room that a publisher who's further behind could have used.
  claim every name, held in view.replicas {
    if is_wanted(name, view, digest) and held.is_ahead_of(digest.position(name)) {
      had_its_turn(
        result,
        view,
        lag_of(name, held, digest.position(name)),
        budget - wire.empty_updates_size,
      )
    }
  }

  rank(edit lags, edit rng)
  fill(view, lags, budget - wire.empty_updates_size)
}

pub fn find_lags(view: View, digest: Digest) -> List<Lag> {
  claim are_lags(result, view, digest)

  positions = digest.positions()
  view.replicas.filter_map((publisher, held) => {
    if digest.covers(publisher) and view.passes_on(publisher) {
      find_lag(publisher, held, positions.get(publisher))
    } else {
      none
    }
  })
}

fn find_lag(publisher: Name, held: Replica, peer: Position?) -> Lag? {
  claim result == if held.is_ahead_of(peer) { lag_of(publisher, held, peer) } else { none }

  if peer is some(position) {
    if position >= held.position() { return none }
    if position.generation == held.generation {
      missing_updates = held.updates_after(position.version).size
      return Lag { publisher, peer_holds: :same_run, after: position.version, missing_updates }
    }
  }

  peer_holds: PeerHolds = if peer is none { :no_run } else { :earlier_run }
  Lag { publisher, peer_holds, after: 0, missing_updates: held.updates.size }
}

// Puts those furthest behind first. Ties go by chance, so that a node's peers don't all send it the
// same updates.
fn rank(edit lags: List<Lag>, edit rng: Rng) {
  claim is_permutation(lags, old lags)
  claim is_ranked(lags)

  rng.shuffle(edit lags)

  // Without the lottery, a publisher that's always busy could shut a quiet one out for good.
  winners = if not lags.is_empty() and rng.below(lottery_odds) == 0 { 1 } else { 0 }
  lags[winners..].sort_by_int(lag => -lag.missing_updates)
}

// Gives each publisher in turn all the room that it can use, and passes on what's left.
fn fill(view: View, lags: [Lag], room: Int) -> List<Share> {
  require room >= 0
  proved require is_ranked(lags) and every lag in lags { lag.is_counted(view) }
  claim every share in result { share.is_cut_from(view) }
  claim result.sum(wire.share_size) <= room
  claim are_ranked(result, view)
  claim every lag in lags { had_its_turn(result, view, lag, room) }
  claim every share in result {
    any lag in lags { share_answers(share, lag) }
  }

  claim every lag in lags {
    view.replicas.get(lag.publisher) is some(held)
      and is_served(result, held, lag, room - result.sum(wire.share_size))
  }

  var shares = List<Share>(), left = room
  for index, lag in lags {
    invariant 0 <= left == room - shares.sum(wire.share_size)
    invariant every done in lags[..index] {
      view.replicas.get(done.publisher) is some(held) and is_served(shares, held, done, left)
    }

    invariant every other in lags { had_its_turn(shares, view, other, room) }
    invariant shares.size <= index and are_ranked(shares, view)
    invariant every i in 1..shares.size {
      every later in lags[index..] { share_backlog(view, shares[i]) >= later.missing_updates }
    }

    if fit_share(view.replicas[lag.publisher], lag, edit left) is some(share) { shares.push(share) }
  }

  shares
}

// Takes the share's size out of the room. Returns none if nothing that's new to the peer fits.
fn fit_share(held: Replica, lag: Lag, edit room: Int) -> Share? {
  require room >= 0
  claim if result is some(share) {
    share_answers(share, lag)
      and share.delta.is_cut_from(held)
      and not next_fits(held, max(lag.after, last_version(share.delta.updates)), room)
  } else {
    not could_start(held, lag, room)
  }

  claim 0 <= room == old room - if result is some(share) { wire.share_size(share) } else { 0 }

  heartbeat = held.pulse.heartbeat
  var left = room - wire.empty_share_size(lag.publisher, held.generation, lag.after, heartbeat)
  if left < 0 { return none }

  updates = fit_updates(held.updates_after(lag.after), edit left)
  if updates.is_empty() and lag.peer_holds is :same_run { return none }

  room = left
  delta = Delta { generation: held.generation, after: lag.after, updates }
  Share { publisher: lag.publisher, delta, heartbeat }
}

// Stops at the first update that doesn't fit. A later one might, but would leave a gap.
fn fit_updates(updates: [Update], edit room: Int) -> [Update] {
  require room >= 0
  claim result.is_prefix_of(updates)
  claim result.size == updates.size or wire.update_size(updates[result.size]) > room
  claim 0 <= room == old room - result.sum(wire.update_size)

  for index, update in updates {
    size = wire.update_size(update)
    if size > room { return updates[..index] }
    room -= size
  }

  updates
}

// The claims are written in these terms.

spec fn lag_of(publisher: Name, held: Replica, peer: Position?) -> Lag {
  after = if peer is some(position) and position.generation == held.generation {
    position.version
  } else {
    0
  }

  Lag {
    publisher,
    peer_holds: match peer {
      none => :no_run
      some(position) if position.generation == held.generation => :same_run
      else => :earlier_run
    },
    after,
    missing_updates: held.updates.count(update => update.version > after),
  }
}

// These are just the publishers on which the digest's sender wants what the view holds.
pub spec fn are_lags(lags: [Lag], view: View, digest: Digest) -> Bool {
  (every lag in lags { lag.is_between(view, digest) }) and every name, held in view.replicas {
    if is_wanted(name, view, digest) and held.is_ahead_of(digest.position(name)) {
      lags.has(lag_of(name, held, digest.position(name)))
    }
  }
}

spec fn Lag.is_between(self, view: View, digest: Digest) -> Bool {
  peer = digest.position(@publisher)
  is_wanted(@publisher, view, digest)
    and view.replicas.get(@publisher) is some(held)
    and held.is_ahead_of(peer)
    and self == lag_of(@publisher, held, peer)
}

spec fn share_answers(share: Share, lag: Lag) -> Bool {
  share.publisher == lag.publisher
    and share.delta.after == lag.after
    and (share.delta.updates.size > 0 or lag.peer_holds is not :same_run)
}

// With `room` left over, no more of this publisher could have gone in the message.
spec fn is_served(shares: [Share], held: Replica, lag: Lag, room: Int) -> Bool {
  not could_start(held, lag, room) or any share in shares {
    share.publisher == lag.publisher
      and not next_fits(held, max(lag.after, last_version(share.delta.updates)), room)
  }
}

// It was served before each share that's less far behind, apart from the first.
spec fn had_its_turn(shares: [Share], view: View, lag: Lag, room: Int) -> Bool {
  held = view.replicas.get(lag.publisher) else return true
  every i in 1..shares.size {
    share_backlog(view, shares[i]) >= lag.missing_updates
      or is_served(shares[..i], held, lag, room - shares[..i].sum(wire.share_size))
  }
}

// Whether there's room for the smallest share that would be new to the peer.
spec fn could_start(held: Replica, lag: Lag, room: Int) -> Bool {
  left =
    room - wire.empty_share_size(lag.publisher, held.generation, lag.after, held.pulse.heartbeat)
  if lag.peer_holds is :same_run { next_fits(held, lag.after, left) } else { left >= 0 }
}

// Whether an update is held past this version, and there's room for the first.
spec fn next_fits(held: Replica, version: Int, room: Int) -> Bool {
  held.updates.first_where(update => update.version > version) is some(next)
    and wire.update_size(next) <= room
}

// How many updates the view holds of a publisher, past this version.
spec fn backlog(view: View, publisher: Name, after: Int) -> Int {
  held = view.replicas.get(publisher) else return 0
  held.updates.count(update => update.version > after)
}

spec fn share_backlog(view: View, share: Share) -> Int {
  backlog(view, share.publisher, share.delta.after)
}

spec fn Lag.is_counted(self, view: View) -> Bool {
  @missing_updates == backlog(view, @publisher, @after)
}

spec fn is_ranked(lags: [Lag]) -> Bool {
  every i in 1..lags.size {
    every j in 1..i { lags[j].missing_updates >= lags[i].missing_updates }
  }
}

spec fn are_ranked(shares: [Share], view: View) -> Bool {
  every i in 1..shares.size {
    every j in 1..i {
      share_backlog(view, shares[j]) >= share_backlog(view, shares[i])
    }
  }
}
