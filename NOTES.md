# Notes

## Open questions about the spec
- **May a deletion, or a member that has left, ever be forgotten?** The spec doesn't say, and forgetting either too early lets a slow peer bring old facts back. So a deleted key is remembered until its publisher restarts, and a publisher is remembered for good. Every new node is sent the deletions too, before any later fact: after 80,000 keys had been set and deleted, it took 1,200 exchanges to reach the one that was left.
- **Should those furthest behind always go first?** Then one busy publisher could keep a quiet one out of every message, though everyone should eventually learn each fact. So one message in eight, on average, starts with a publisher that's picked at random.
- **Must nodes with different budgets agree too?** The spec doesn't say that budgets may differ, and the README says to give every node the same one. If they differ, rule 7 has two exceptions: a node can't relay a fact that's too large for it, or that publisher's later ones, and it never learns of a publisher whose name is too long for it. Peers keep sending that publisher, and if its facts fill a message, the others only get through in the one message in eight. The alternative is a new wire format, in which a digest gives its sender's budget and a fact can be split.
- **Who numbers the restarts?** The package has no disk or clock, so the caller gives each run of a node a higher generation than the last. "Before a restart" means "in a lower generation". If one is used twice, peers can keep the old run's facts for good, with no error. If it goes down, the old run's facts replace the new run's until the node is told `superseded` and starts again. The alternative for the first is a random id for each run, in every digest and share.
- **Should copying a `Node` be forbidden?** Stet copies a value silently when it's stored and then used again. If both copies publish, they give one version to different updates, and peers miss one of them with no error. A `unique type` would make that a compile error, but it couldn't be kept in `shared_state`, so for now the README warns of it.
- **How many keys are "a few facts"?** Each update searches all its publisher's keys, deleted ones included, so the time for n keys grows as n squared. That's 0.4 s for 10,000 and 11 s for 50,000. An index by key would mend it, and be one more thing for the proofs to keep in step.

## Rules that must always hold
1. **No gaps.** A node's digest never claims a version while it lacks an earlier update that's still current.
2. **Every message stays within the budget,** and that includes digests.
3. **Facts from before a publisher's restart never replace facts from after it.**
4. **A late or repeated message never brings back** a fact that the node knows to be overwritten or deleted.
5. **Only I change my own facts.**
6. **The reported changes are exactly what happened to the view.**
7. **Everyone learns every fact in the end,** as long as nodes keep talking and some messages arrive.

## Other rules
- Names, keys and values are text. A key or a value may be empty, but a name may not, and a generation can't be negative.
- Setting a key to the value that it has, or deleting one that isn't there, uses no version and sends nothing.
- A node's own `set` and `delete` aren't reported as changes, and nor is an update that leaves a fact as it was.
- A restart is reported as `restarted` and then a `deleted` for each old fact, even one that the new run sets again.
- A publisher is reported as `joined` or `restarted` even if it has no facts, or none that fit in that message.
- Facts that were set together may arrive in different messages.
- A node accepts a message that's larger than its own budget.
- `name_too_long` gives the least budget that would have let in one of the message's publishers.
