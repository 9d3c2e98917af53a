# Notes

## Open questions about the spec
- **May a deletion, or a member that has left, ever be forgotten?** The spec doesn't say, and forgetting either too early lets a slow peer bring old facts back. So a deleted key is remembered until its publisher restarts, and a publisher is remembered for good.
- **Should those furthest behind always go first?** Then one busy publisher could keep a quiet one out of every message, though everyone should eventually learn each fact. So one message in eight, on average, starts with a publisher that's picked at random.
- **Must nodes with different budgets agree too?** The spec doesn't say that budgets may differ, and the README says to give every node the same one. If they differ, rule 7 has two exceptions: a node can't relay a fact that's too large for it, or that publisher's later ones, and it never learns of a publisher whose name is too long for it. Peers keep sending that publisher, and if its facts fill a message, the others only get through in the one message in eight. The alternative is a new wire format, in which a digest gives its sender's budget and a fact can be split.
- **Who numbers the restarts?** The package has no disk or clock, so the caller gives each run of a node a higher generation than the last. "Before a restart" means "in a lower generation".

## Rules that must always hold
1. **No gaps.** A node's digest never claims a version while it lacks an earlier update that's still current.
2. **Every message stays within the budget,** and that includes digests.
3. **Facts from before a publisher's restart never replace facts from after it.**
4. **A late or repeated message never brings back** a fact that the node knows to be overwritten or deleted.
5. **Only I change my own facts.**
6. **The reported changes are exactly what happened to the view.**
7. **Everyone learns every fact in the end,** as long as nodes keep talking and some messages arrive.

## Other rules
- Names, keys and values are text. A key or a value may be empty, but a name may not, and a generation can't be negative.
- Setting a key to the value that it has, or deleting one that isn't there, uses no version and sends nothing.
- A node's own `set` and `delete` aren't reported as changes, and nor is an update that leaves a fact as it was.
- A restart is reported as `restarted` and then a `deleted` for each old fact, even one that the new run sets again.
- A publisher is reported as `joined` or `restarted` even if it has no facts, or none that fit in that message.
- Facts that were set together may arrive in different messages.
- A node accepts a message that's larger than its own budget.
