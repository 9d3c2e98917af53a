# Notes
README.md defines the terms.

## Rules that must always hold
1. **No gaps.** In a run that hasn't ended, a node's digest never claims a version while it lacks an earlier update that's still current.
2. **Every message stays within the budget,** and that includes digests.
3. **No message, however late or repeated, brings back the past.** Facts from a lower generation never replace those from a higher one, and a fact that the node knows to be overwritten or deleted never returns. Once a node knows that another's run has ended, it never again holds that run or an earlier one.
4. **Only a node itself changes its own facts,** even if it has been removed.
5. **The reported changes are exactly what happened to the view,** including who is up.
6. **With equal budgets, everyone learns every fact in the end,** as long as nodes keep talking and some messages arrive. Any fact that was accepted can reach any node that wasn't removed, and be relayed by it, even if that node has left. Ended runs' own facts are excepted, and so are some of a publisher's keys while it rewrites its facts faster than they can be sent.
7. **Other publishers' facts, however many, never hold back the news of a restart.**
8. **A member is down just when the node's current patience has run out** since its last sign of life. That's its joining, its restart, or a heartbeat of its current run that's newer than the one held. A node is never down to itself.
9. **A node's patience is the last one that it was given.** No message or tick changes it. Changing it changes no fact, version, generation or heartbeat, and neither ends a run nor forgets an end.
10. **A run only ends if its node leaves, or a node that holds it as down removes it.** Its earlier runs end with it. Its later ones don't, and warning an old run never ends a later one.
11. **In its own exchanges, a node is never given a lower generation to start above than the peer knew of** for its name, held or ended.

## Other rules
Facts:
- Names, keys and values are text. A key or a value may be empty, but a name may not, and a generation can't be negative.
- Setting a key to the value that it has, or deleting one that isn't there, uses no version and sends nothing.
- Facts that were set together may arrive in different messages.
- It's acceptable to be slow beyond a few thousand keys for one publisher.

Reported changes:
- A node's own `set`, `delete` and `leave` aren't reported, and nor is an update that leaves a fact as it was.
- A publisher is reported as `joined` or `restarted` even if it has no facts, or none that fit in that message. After `restarted` comes a `deleted` for each old fact, even one that the new run sets again.
- A peer that knows of both a run's end and a later run sends the end first, so that's reported as `left` and then `joined`. A node that meets the later run first reports `restarted`, and no `left`.

Leaving and removal:
- A node that's sent the end of a run that it never held remembers it, and passes it on.
- A node that has left still holds its own facts, can delete them, lists itself as up, and judges and relays the others. It sends none of its own facts, and is never told that it was removed.
- A removed node takes nothing from the message that tells it so. It still takes any facts that follow in a message of their own.
- A departed node that's still running may be named in its own exchanges. Once the news has spread, no others name it.
- A member that comes back after a node has dropped it counts as a restart for rule 7 if the sender knows that an earlier run ended. Otherwise it waits its turn, as a newcomer does.

Refusals:
- A node accepts a message that's larger than its own budget.
- A message in the format from before heartbeats is refused as `malformed`.
- `name_too_long` gives the least budget that would have let in one of the message's publishers.
