# Reviews

## 2027-01-08, at dbdce51
One small bug, and none in changing the patience.

### What was tried
All from a separate project, through `stet add`:
- The README's example, which runs as shown.
- 1,500 random histories of 3,000 steps, with 2 to 12 nodes and budgets of 93 to 132 bytes. They mixed every call with restarts, and with lost, repeated, late and misdelivered messages, some to their own sender. The reported changes always matched the view, no message was too large or wrongly refused, and every cluster agreed once its network healed.
- Edges: the least budget and one of 2^56, the largest generation and patience, a patience of 1, empty keys and values, NUL and emoji in names, and a 5 MB value.
- The README's advice on patience, growing from 30 nodes to 40, 50, 200 and 500 (three seeds each) and to 1,000 (one seed). Nobody was reported down in 800 rounds.
- Busy clusters, a mass departure, flipped bits, and two live runs with one name.

Unless it says otherwise, the clusters of 30 or more have the conditions of the README's table, and follow its advice on patience.

### Bugs
1. **A node that has left can't relay a fact that's near the largest size.** This is minor, since any peer that hasn't left can still relay it.
   - Input: `ann`, `cat` and `ip-10-0-0-12.eu-west-1.compute.internal` have the default budget and generation 1,800,000,000,000. ann sets `k` to 1,140 bytes, and exchanges with the third node. That node leaves, and then runs 1,000 whole exchanges with cat.
   - Right answer: cat gets `k`. NOTES.md says that a node that has left still relays the others, and rule 7 applies, since the budgets are equal and ann's run hasn't ended. README.md called it proved that with one budget, each node "can send any fact that it holds".
   - What it did: `cat.get("ann", "k")` stays none, with no warning. cat gets it if the relay hasn't left, or if the value has 1,130 bytes.

### For the owner to decide
These were all seen, and could hurt a user, but may be what you want.
1. **A publisher that rewrites its facts faster than they can be sent can hide some keys for as long as it does so.** ann rewrites 30 keys with 100-byte values each round, in the same order, and she and bob each start one exchange a round, with no loss. After 10,000 rounds bob has only 20 of the keys. He gets the rest in one round once she pauses. That follows from sending the oldest first, but rule 7 has no such exception.
2. **In a busy cluster, a quiet node that restarts is reported down while it's alive and talking.** News of the restart waits behind the busy publishers, and until it arrives, peers ignore the new heartbeats and keep the old run's facts. Of 30 nodes, 29 rewrite ten small facts a round, and one restarts with one fact. In three runs, that took 30 to 49 rounds to reach everyone, with 7 to 9 reports of `down`. With 100 nodes it took 308 to 459 rounds, with 69 to 77 reports. Idle clusters took 6 and 17 rounds, with none. The README's advice on patience doesn't mention load.
3. **A damaged message that still parses is believed.** Of the 184 ways to flip one bit in a message that sets ann's `zone` to `east`, 97 were accepted. One gave bob `gast`, which 100 more exchanges didn't mend. README.md said that damaged bytes are refused, and now says which are. Is a checksum the caller's job?
4. **"A few rounds" after `leave` is too few for a mass departure.** When 170 of 200 nodes left and stopped five rounds later, a survivor still held 18 to 26 of them 295 rounds after that. With ten rounds it held none.
5. **`set_patience(0)` panics in the caller,** and isn't a failure that it can catch. That matters more now that the patience is computed as the program runs.
6. **An old run isn't always told `superseded` by its own successor.** A partial digest names its sender, but only its list of publishers counts. With 200 other members, the old run refused 23 of the new run's 100 digests.
