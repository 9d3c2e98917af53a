// Makes the messages of updates that answer a digest. News of ends and restarts can't wait for
// facts, and a fact may need a whole message. So unless one message holds both, each gets its own.
import random { Rng }
import ./digest { Digest }
import ./fitting { Fitted, fit }
import ./needs
import ./notices { Notices }
import ./payload { End, Share }
import ./restarts { announcement_size }
import ./selection
import ./traffic
import ./view { View }
import ./wire

// Returns no message if there's nothing to tell the peer.
pub fn updates_for(peer: Digest, view: View, budget: Size, edit rng: Rng) -> List<List<u8>> {
  proved require every name, _ in view.replicas { wire.budget_for_name(name) <= budget }
  claim result.size <= 2 and every reply in result { traffic.is_updates(reply) }
  claim every reply in result { reply.size <= budget and traffic.is_cut_from(reply, view) }
  claim every reply in result {
    traffic.sends_only_what_is_needed(reply, view, peer)
      and traffic.sends_successor_with_ends(reply, view, peer)
  }

  claim if view.has_left { result.size > 0 }
  claim if needs.can_help(budget, view, peer) {
    result.last() is some(reply) and traffic.sends_a_useful_share(reply, view, peer)
  }

  claim every end: End {
    if needs.is_owed(end, view, peer) and wire.budget_for_name(end.publisher) <= budget {
      result.size > 0 and traffic.sends_end_unless_full(result[0], end, view, peer, budget)
    }
  }

  claim every name, held in view.replicas {
    if needs.has_missed_restart(peer, name, view) {
      result.size > 0 and traffic.sends_restart_unless_full(result[0], name, held, budget)
    }
  }

  Notices { ends, successor, room } = notices.select(view, peer, budget)
  lags = selection.find_lags(view, peer)
  missed = restarts.missed_by(peer, view, lags)
  var news_room = room
  Fitted { taken: first, left_out: waiting } =
    fit(missed.restarts, announcement_size, edit news_room)
  announced = successor + first + fit(missed.returns, announcement_size, edit news_room).taken
  prove every share in announced { successor.has(share) or restarts.is_due(share, view, peer) }
  prove every name, held in view.replicas {
    if needs.has_missed_restart(peer, name, view) {
      needs.has_restart_unless_full(name, held, ends, announced, budget)
    }
  } by {
    prove wire.share_size(restarts.announcement(name, held))
      == wire.empty_share_size(name, held.generation, after: 0, held.pulse.heartbeat)
  }

  // Restarts that didn't fit go ahead of the facts. Members that returned don't, since a peer that
  // can't list their names would keep missing them, and never be sent a fact.
  var facts_room = budget - wire.empty_updates_size
  overflow = fit(waiting, announcement_size, edit facts_room).taken
  shares =
    overflow + selection.select(view, peer, lags, wire.empty_updates_size + facts_room, edit rng)
  prove every share in shares {
    share.is_cut_from(view) and needs.is_of_use(share, view, peer)
  }

  prove if shares.size > 0 { needs.is_of_use(shares[0], view, peer) }
  prove every name, _ in view.replicas {
    if needs.has_missed_restart(peer, name, view) { shares.size > 0 }
  }

  if ends.is_empty() and shares.is_empty() { return [] }

  together = successor + shares
  proof traffic.updates_say(ends, together, view, peer, budget)
  proof restarts.shares_stand_in_for_announcements(missed, shares, together, peer, view)
  whole = wire.encode(:updates(ends, together))
  if whole.size <= budget and missed.are_among(shares) { return [whole] }

  proof traffic.updates_say(ends, announced, view, peer, budget)
  proof traffic.updates_say([], shares, view, peer, budget)
  [wire.encode(:updates(ends, announced)), wire.encode(:updates([], shares))]
}
