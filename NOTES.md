# Notes

## Open questions about the spec
None.

## Rules that must always hold
1. **No gaps.** In a run that hasn't ended, a node's digest never claims a version while it lacks an earlier update that's still current.
2. **Every message stays within the budget,** and that includes digests.
3. **Facts from before a publisher's restart never replace facts from after it.**
4. **A late or repeated message never brings back** a fact that the node knows to be overwritten or deleted.
5. **Only I change my own facts,** even if I've been removed.
6. **The reported changes are exactly what happened to the view,** including who is up.
7. **Everyone learns every fact in the end,** as long as nodes keep talking, some messages arrive and the budgets are equal. Ended runs are excepted, and so are some of a publisher's keys while it rewrites its facts faster than they can be sent. If budgets differ, a node can't relay a fact that's too large for it, or that publisher's later ones, and it never learns of a publisher whose name is too long for it.
8. **An ended run never comes back.** Once a node knows that another's run has ended, no message, however late or repeated, brings that run or an earlier one back into its view.
9. **A member is down just when the node's current patience has run out** since its last sign of life. That's its joining, its restart, or a heartbeat of its current run that's newer than the one held. A node is never down to itself.
10. **A run only ends if its node leaves, or a node that holds it as down removes it.** Its earlier runs end with it, and its later ones don't.
11. **A node's patience is the last one that it was given.** No message or tick changes it.
12. **Changing the patience changes no fact, version, generation or heartbeat,** and neither ends a run nor forgets an end.
13. **With equal budgets, any fact that was accepted can reach any node that wasn't removed, and be relayed by it,** even if that node has left. Ended runs' own facts are excepted.
14. **Other publishers' facts, however many, never hold back the news of a restart.**
15. **In its own exchanges, a node is never given a lower generation to start above than the peer knew of** for its name, held or ended.
16. **Warning an old run never ends a later one.**

## Other rules
- One message in eight, on average, starts with a publisher that's picked at random, and not the one that's furthest behind.
- The caller numbers generations, and never reuses one. "Before a restart" means "in a lower generation".
- A `Node` can be copied, and the README warns against using both copies.
- A deleted key is remembered until its run ends, and every new node is sent the deletion. So old deletions delay a newcomer's later facts.
- It's acceptable to be slow beyond a few thousand keys for one publisher.
- Names, keys and values are text. A key or a value may be empty, but a name may not, and a generation can't be negative.
- Setting a key to the value that it has, or deleting one that isn't there, uses no version and sends nothing.
- A node's own `set`, `delete` and `leave` aren't reported as changes, and nor is an update that leaves a fact as it was.
- A restart is reported as `restarted` and then a `deleted` for each old fact, even one that the new run sets again.
- A publisher is reported as `joined` or `restarted` even if it has no facts, or none that fit in that message.
- A peer that knows of both a run's end and a later run sends the end first, so that's reported as `left` and then `joined`. A node that meets the later run first reports `restarted`, and no `left`.
- A newcomer's joining waits its turn behind busy publishers.
- A member that comes back after a node has dropped it counts as a restart for rule 14 if the sender knows that an earlier run ended. Otherwise the sender can't tell it from a newcomer, and it waits its turn.
- A node that's sent the end of a run that it never held remembers it, and passes it on.
- A node that has left still holds its own facts, can delete them, lists itself as up, and judges and relays the others. It sends none of its own facts, and is never told that it was removed.
- A node that leaves has to go on exchanging, and for more than a few rounds when many leave at once.
- A departed node that's still running may be named in its own exchanges. Once the news has spread, no others name it.
- A removed node is told by the refusal `removed`, and takes nothing from that message. It still takes any facts that follow in a message of their own.
- A change of patience itself reports each member that it makes down or up, in order of name. So raising it brings a down member back up with no sign of life, if its silence is shorter than the new patience, and that member can't be removed until it's down again.
- A removal is believed, whoever made it. One cut-off node that removes the rest ends all their runs.
- The caller has to drop damaged messages, and those from another cluster, even on a closed network.
- A patience below 1 is the caller's mistake, and panics.
- The advice on patience needs peers to be picked at random.
- Facts that were set together may arrive in different messages.
- A node accepts a message that's larger than its own budget.
- A message in the format from before heartbeats is refused as `malformed`.
- `name_too_long` gives the least budget that would have let in one of the message's publishers.
