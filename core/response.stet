// Makes the messages of updates that answer a digest. "News" is the ends and restarts that the peer
// has missed. It can't wait for facts, and a fact may need a whole message, so each is chosen as if
// it had a message to itself.
import random { Rng }
import ./digest { Digest }
import ./needs
import ./notices { Notices }
import ./payload { End, Share }
import ./restarts { Missed }
import ./selection { Lag, are_lags }
import ./traffic
import ./view { View }
import ./wire

data News {
  ends: List<End>,
  successor: List<Share>,  // This goes wherever the ends do.
  missed: Missed,          // Every restart that's due to be announced.
  announced: List<Share>,  // Those that fit in a message with the ends.
  overflow: List<Share>,   // Those that go ahead of the facts instead.
}

// Returns no message if there's nothing to tell the peer.
pub fn updates_for(peer: Digest, view: View, budget: Size, edit rng: Rng) -> List<List<u8>> {
  proved require every name, _ in view.replicas { wire.budget_for_name(name) <= budget }
  claim every reply in result { reply.size <= budget and traffic.is_cut_from(reply, view) }
  claim traffic.meet_needs(result, view, peer, budget)

  lags = selection.find_lags(view, peer)
  news = choose_news(view, peer, lags, budget)
  facts = choose_facts(view, peer, lags, news.overflow, budget, edit rng)
  proof either_packing_meets_needs(news, facts, view, peer, budget)
  pack(news, facts, budget)
}

fn choose_news(view: View, peer: Digest, lags: [Lag], budget: Size) -> News {
  proved require every name, _ in view.replicas { wire.budget_for_name(name) <= budget }
  proved require are_lags(lags, view, peer)
  claim result.is_for(peer, view, budget)

  Notices { ends, successor, room: room_after_ends } = notices.select(view, peer, budget)
  missed = restarts.missed_by(peer, view, lags)
  var room = room_after_ends
  restarted = restarts.fit_announcements(missed.restarts, edit room)
  returned = restarts.fit_announcements(missed.returns, edit room)

  // Members that returned never overflow, since a peer that can't list their names would keep
  // missing them, and never be sent a fact.
  announced = restarted.taken + returned.taken
  News { ends, successor, missed, announced, overflow: restarted.left_out }
}

fn choose_facts(
  view: View,
  peer: Digest,
  take lags: List<Lag>,
  overflow: [Share],
  budget: Size,
  edit rng: Rng,
) -> List<Share> {
  proved require every name, _ in view.replicas { wire.budget_for_name(name) <= budget }
  proved require are_lags(lags, view, peer)
  proved require every share in overflow { restarts.is_due(share, view, peer) }
  claim are_facts_for(result, peer, view, budget)

  var room = budget - wire.empty_updates_size
  ahead = restarts.fit_announcements(overflow, edit room).taken
  ahead + selection.select(view, peer, lags, wire.empty_updates_size + room, edit rng)
}

// One message will do if the facts fit beside the ends, and themselves tell of every restart.
fn pack(take news: News, take facts: List<Share>, budget: Size) -> List<List<u8>> {
  if news.ends.is_empty() and facts.is_empty() { return [] }

  whole = wire.encode(:updates(news.ends, news.successor + facts))
  if whole.size <= budget and news.missed.are_among(facts) { return [whole] }

  [
    wire.encode(:updates(news.ends, news.successor + news.announced)),
    wire.encode(:updates([], facts)),
  ]
}

// The claims are written in these terms.

// It fits in a message, and has just the news that the peer is due, as far as there's room.
spec fn News.is_for(self, peer: Digest, view: View, budget: Int) -> Bool {
  shares = @successor + @announced
  @ends.sum(wire.end_size) + wire.updates_size(shares) <= budget
    and (every end in @ends { needs.is_owed(end, view, peer) })
    and (every end: End {
      if needs.is_owed(end, view, peer) and wire.budget_for_name(end.publisher) <= budget {
        needs.has_end_unless_full(end, @ends, view, peer, budget)
      }
    })
    and (@ends.size > 0 or (not view.has_left and @successor.is_empty()))
    and @successor.is_empty() == (needs.successor(view, peer) is none)
    and (every share in @successor {
      share.is_cut_from(view) and needs.announces_successor(share, view, peer)
    })
    and @missed.is_between(peer, view)
    and (every share in @announced { restarts.is_due(share, view, peer) })
    and (every share in @overflow { restarts.is_due(share, view, peer) })
    and every name, held in view.replicas {
      if needs.has_missed_restart(peer, name, view) {
        needs.has_restart_unless_full(name, held, @ends, shares, budget)
      }
    }
}

// They fit in a message, each is of use, and there's at least one if the peer needs any.
spec fn are_facts_for(shares: [Share], peer: Digest, view: View, budget: Int) -> Bool {
  is_any_needed = needs.can_help(budget, view, peer)
    or any name, _ in view.replicas { needs.has_missed_restart(peer, name, view) }
  wire.updates_size(shares) <= budget
    and (every share in shares {
      share.is_cut_from(view) and needs.is_of_use(share, view, peer)
    })
    and (shares.size > 0 or not is_any_needed)
}

proof fn either_packing_meets_needs(
  news: News,
  facts: List<Share>,
  view: View,
  peer: Digest,
  budget: Size,
) {
  require every name, _ in view.replicas { wire.budget_for_name(name) <= budget }
  require news.is_for(peer, view, budget) and are_facts_for(facts, peer, view, budget)
  claim every reply in pack(news, facts, budget) {
    reply.size <= budget and traffic.is_cut_from(reply, view)
  }

  claim traffic.meet_needs(pack(news, facts, budget), view, peer, budget)

  if news.ends.is_empty() and facts.is_empty() { return }
  prove if facts.size > 0 { needs.is_of_use(facts[0], view, peer) }

  // A proof's lists can be longer than any real one, and `pack` doesn't return for those.
  together = news.successor + facts
  if together.size > Size.max_items() { return }
  traffic.updates_say(news.ends, together, view, peer, budget)
  restarts.shares_stand_in_for_announcements(news.missed, facts, together, peer, view)
  if pack(news, facts, budget).size == 1 { return }

  apart = news.successor + news.announced
  if apart.size > Size.max_items() { return }
  traffic.updates_say(news.ends, apart, view, peer, budget)
  traffic.updates_say([], facts, view, peer, budget)
}
