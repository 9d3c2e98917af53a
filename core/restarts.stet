// Finds the restarts that a peer has missed. Each is announced by a share with no updates, which is
// small enough to go ahead of all facts. The new run's own facts wait their turn.
import ./digest { Digest }
import ./fitting { Fitted, fit }
import ./needs { has_missed_restart }
import ./payload { Share }
import ./replica { Delta, Replica }
import ./selection { Lag, are_lags }
import ./view { Name, View }
import ./wire

pub data Missed {
  restarts: List<Share>,  // The peer still holds an earlier run.
  returns: List<Share>,   // An earlier run has ended, and the peer holds none.
}

pub fn missed_by(peer: Digest, view: View, lags: [Lag]) -> Missed {
  proved require are_lags(lags, view, peer)
  claim result.is_between(peer, view)

  var restarts = List<Share>(), returns = List<Share>()
  for index, lag in lags {
    invariant every done in lags[..index] {
      if has_missed_restart(peer, done.publisher, view) {
        due = announcement(done.publisher, view.replicas[done.publisher])
        restarts.has(due) or returns.has(due)
      }
    }

    if lag.peer_holds is :earlier_run {
      restarts.push(announcement(lag.publisher, view.replicas[lag.publisher]))
    } else if lag.peer_holds is :no_run and view.ended.has(lag.publisher) {
      returns.push(announcement(lag.publisher, view.replicas[lag.publisher]))
    }
  }

  Missed { restarts, returns }
}

// Whether these shares make every announcement needless.
pub fn Missed.are_among(self, shares: [Share]) -> Bool {
  claim result == are_all_named(self, shares)

  if @restarts.is_empty() and @returns.is_empty() { return true }
  sent = Set.of(shares.map(share => share.publisher))
  @restarts.all(due => sent.has(due.publisher)) and @returns.all(due => sent.has(due.publisher))
}

// It starts after version 0, since the peer has none of this run's updates.
pub fn announcement(publisher: Name, held: Replica) -> Share {
  delta = Delta { generation: held.generation, after: 0, updates: [] }
  Share { publisher, delta, heartbeat: held.pulse.heartbeat }
}

// An announcement has no updates, so it takes just the bytes of an empty share.
pub fn announcement_size(share: Share) -> Int {
  wire.empty_share_size(share.publisher, share.delta.generation, share.delta.after, share.heartbeat)
}

pub fn fit_announcements(shares: [Share], edit room: Int) -> Fitted<Share> {
  proved require room >= 0 and every share in shares { share.delta.updates.is_empty() }
  claim 0 <= room == old room - result.taken.sum(wire.share_size)
  claim every share in result.taken { shares.has(share) }
  claim every share in result.left_out { shares.has(share) }
  claim every share in shares { result.taken.has(share) or wire.share_size(share) > room }

  fit(shares, announcement_size, edit room)
}

// The claims are written in these terms.

// It has an announcement for just the restarts that the peer has missed.
pub spec fn Missed.is_between(self, peer: Digest, view: View) -> Bool {
  (every share in @restarts { is_due(share, view, peer) })
    and (every share in @returns { is_due(share, view, peer) })
    and every name, held in view.replicas {
      if has_missed_restart(peer, name, view) {
        @restarts.has(announcement(name, held)) or @returns.has(announcement(name, held))
      }
    }
}

spec fn are_all_named(missed: Missed, shares: [Share]) -> Bool {
  every due in missed.restarts + missed.returns {
    any share in shares { share.publisher == due.publisher }
  }
}

pub spec fn is_due(share: Share, view: View, peer: Digest) -> Bool {
  has_missed_restart(peer, share.publisher, view)
    and view.replicas.get(share.publisher) is some(held)
    and share == announcement(share.publisher, held)
}

pub proof fn shares_stand_in_for_announcements(
  missed: Missed,
  shares: [Share],
  sent: [Share],
  peer: Digest,
  view: View,
) {
  require missed.is_between(peer, view)
  require every share in shares { share.is_cut_from(view) and sent.has(share) }
  claim if are_all_named(missed, shares) {
    every name, held in view.replicas {
      if has_missed_restart(peer, name, view) {
        any share in sent { share.is_about(name, held.generation) }
      }
    }
  } else {
    any name, _ in view.replicas { has_missed_restart(peer, name, view) }
  }
}
