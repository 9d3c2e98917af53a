# Reviews

## 2027-01-08, at dbdce51
One small bug, and none in changing the patience.

### What was tried
All from a separate project, through `stet add`:
- The README's example, which runs as shown.
- 1,500 random histories of 3,000 steps, with 2 to 12 nodes and budgets of 93 to 132 bytes. They mixed every call with restarts, and with lost, repeated, late and misdelivered messages, some to their own sender. The reported changes always matched the view, no message was too large or wrongly refused, and every cluster agreed once its network healed.
- Edges: the least budget and one of 2^56, the largest generation and patience, a patience of 1, empty keys and values, NUL and emoji in names, and a 5 MB value.
- The README's advice on patience, growing from 30 nodes to 40, 50, 200 and 500 (three seeds each) and to 1,000 (one seed). Nobody was reported down in 800 rounds.
- Busy clusters, a mass departure, flipped bits, and two live runs with one name.

Unless it says otherwise, the clusters of 30 or more have the conditions of the README's table, and follow its advice on patience.

### Bugs
1. **A node that has left can't relay a fact that's near the largest size.** This is minor, since any peer that hasn't left can still relay it.
   - Input: `ann`, `cat` and `ip-10-0-0-12.eu-west-1.compute.internal` have the default budget and generation 1,800,000,000,000. ann sets `k` to 1,140 bytes, and exchanges with the third node. That node leaves, and then runs 1,000 whole exchanges with cat.
   - Right answer: cat gets `k`. NOTES.md says that a node that has left still relays the others, and rule 7 applies, since the budgets are equal and ann's run hasn't ended. README.md called it proved that with one budget, each node "can send any fact that it holds".
   - What it did: `cat.get("ann", "k")` stays none, with no warning. cat gets it if the relay hasn't left, or if the value has 1,130 bytes.

### For the owner to decide
These were all seen, and could hurt a user, but may be what you want.
1. **A publisher that rewrites its facts faster than they can be sent can hide some keys for as long as it does so.** ann rewrites 30 keys with 100-byte values each round, in the same order, and she and bob each start one exchange a round, with no loss. After 10,000 rounds bob has only 20 of the keys. He gets the rest in one round once she pauses. That follows from sending the oldest first, but rule 7 has no such exception.
2. **In a busy cluster, a quiet node that restarts is reported down while it's alive and talking.** News of the restart waits behind the busy publishers, and until it arrives, peers ignore the new heartbeats and keep the old run's facts. Of 30 nodes, 29 rewrite ten small facts a round, and one restarts with one fact. In three runs, that took 30 to 49 rounds to reach everyone, with 7 to 9 reports of `down`. With 100 nodes it took 308 to 459 rounds, with 69 to 77 reports. Idle clusters took 6 and 17 rounds, with none. The README's advice on patience doesn't mention load.
3. **A damaged message that still parses is believed.** Of the 184 ways to flip one bit in a message that sets ann's `zone` to `east`, 97 were accepted. One gave bob `gast`, which 100 more exchanges didn't mend. README.md said that damaged bytes are refused, and now says which are. Is a checksum the caller's job?
4. **"A few rounds" after `leave` is too few for a mass departure.** When 170 of 200 nodes left and stopped five rounds later, a survivor still held 18 to 26 of them 295 rounds after that. With ten rounds it held none.
5. **`set_patience(0)` panics in the caller,** and isn't a failure that it can catch. That matters more now that the patience is computed as the program runs.
6. **An old run isn't always told `superseded` by its own successor.** A partial digest names its sender, but only its list of publishers counts. With 200 other members, the old run refused 23 of the new run's 100 digests.

## 2027-01-08, at dfb2f72
No new bug, but the one above is still open, and has a second half.

### What was tried
What the review above didn't try. The benchmarks were run as they are, and the rest from a separate project:
- The README's measurements. The table's 10, 33 and 64 and the 8 and 119 rounds come out exactly, and the times are near enough. In one run each of 86,400 rounds, five clusters of 30 to 45 nodes needed a patience of 11 to 15, within the advice.
- Other ways to pick peers, with 30, 100 and 200 nodes: from `publishers` with one seed node, in a star, and in a ring. All agreed, and only the rings of 100 and 200 reported anyone down.
- Restarting every node in turn, one a round; shrinking from 500 nodes to 30; and a crash of 170 of 200, which the rest removed while they restarted in turn. No live member was held as down, and no dead one stayed.
- 300 random trees of 2 to 30 nodes that lost one message in five, with restarts and deletions. Half had the least budget that their names allow, and half had mixed budgets. Names had common prefixes, or differed only in case or in how an accent is spelled. Each node learned just what rule 7 says. A sample of the messages was cut at every length, and each was refused as `malformed`.
- Time against size. An idle exchange doesn't slow with the facts held. 80,000 members learned and then removed, with a 10 MB budget, take under a second, and so do 100,000 that come and go in turn.
- A clock that goes back after a departure, one node that's cut off, many deleted keys, a large fact among busy small ones, and two clusters that meet.

Clusters of 30 or more have the conditions of the README's table and follow its advice on patience, apart from the trees and the timings.

### Bugs
1. **A node that has left can't be sent a fact that's near the largest size, either.** This is as minor as the bug above, but a cure for sending alone would leave it.
   - Input: `ann` and `ip-10-0-0-12.eu-west-1.compute.internal` have the default budget and generation 1,800,000,000,000. They exchange, the second leaves, and they exchange again. ann then sets `k` to 1,140 bytes, and they run 1,000 whole exchanges.
   - Right answer: the second node gets `k`. NOTES.md says that a node that has left still relays the others, the budgets are equal, and ann's run hasn't ended.
   - What it did: its `get("ann", "k")` stays none, with no warning. It gets `k` if it hasn't left, or if the value has 1,130 bytes.

### For the owner to decide
1. **Doing just what `removed` says can reuse a generation, and leave a wrong fact for good.** ann knows that cat's generation 100 left, and holds its generation 101, with `address` as `old` and 1,000 ticks. cat's clock goes back, and it starts at 5. ann's first reply is refused with "needs a generation above 100". Her second would give `superseded(101)`, but the README's loop stops at the first. cat starts at 101, and sets `address` to `new`. After 1,100 rounds with no refusal, ann still has `old`, and she held cat as down until it passed 1,000 ticks. Never reusing a generation is the caller's job, but a caller that has lost count has only the refusal to go by.
2. **One node that's cut off can end every other run.** One of 30 was cut off, and removed the other 29 once they were down. Within 17 rounds of the cut healing, all 29 had been told `removed`, in each of five runs. Where the others had removed it too, they still believed it: 0, 0, 0, 1 and 15 of them had to start again. The README warns of two sides that remove each other, but not that one node is enough.
3. **One stray exchange joins two clusters.** A test cluster and a live one each have a `db`, and the test one has the higher generation. After one exchange between two other members, the live `web` has the test `db`'s address, and at its next exchange the live `db` is told `superseded`. A reused address could do that on a closed network, and the README only asks for authentication on an open one.
4. **Old deletions delay all of a newcomer's later facts.** 30 nodes had each set and deleted 1,000 keys, and then set `address`. In three runs, a newcomer had nobody's `address` for 214 to 242 rounds, and everyone's within six more. Without the deletions it had them all in six rounds or fewer.
5. **The advice on patience needs peers to be well mixed.** Where each node only opens to the next in a ring, 100 nodes reported live members down 3,177 to 4,493 times in 1,000 rounds, in three runs. The table's conditions don't say that peers are picked at random.
