# gossip
This package lets each node of a cluster publish a few facts about itself, such as its address, so that all the others eventually learn them. It also tells each node who is alive and who has gone. It uses the Scuttlebutt protocol, and no message is larger than a budget of bytes that you choose.

The package does no input or output. You pick the peers and carry the bytes, over UDP or anything else. Messages may be lost, repeated or reordered.

## A first example
Make a project with `stet new hello tool empty`. In that folder, run `stet add PATH/TO/THIS/FOLDER cluster/gossip`, and put this in src/main.stet:

```stet
import cluster/gossip { Node }

fn main() {
  var db = Node.new("db", generation: 1)
  var web = Node.new("web", generation: 1)

  db.set("address", "10.0.0.1:5432")
  deliver(web.start_exchange(), edit web, edit db)

  address = web.get("db", "address") else "an unknown address"
  Console.print("db is at {address}")
}

// Stands in for the network. Each reply goes back to the node that sent the message.
fn deliver(message: [u8], edit sender: Node, edit receiver: Node) {
  max_depth 3  // An exchange is at most three messages deep.

  for reply in receiver.receive(message).replies { deliver(reply, edit receiver, edit sender) }
}
```

`stet run src/main.stet` then prints:

```
db is at 10.0.0.1:5432
```

demo/main.stet goes on to relaying, deleting, restarting and following the changes.

## Terms
- A **fact** is a key and a value, and its **publisher** is the node that set it. Each set or deletion is an **update**, which takes the publisher's next **version**.
- A **run** is one start of a node, and its **generation** is a number that has to be higher at each restart. A run **ends** when its node leaves or another removes it.
- A node's **view** is all that it holds, of itself and the other members. Its **position** with a publisher is the generation and version that it has reached.
- A **digest** lists a node's positions, and **covers** the names that it asks about. That's every name if they all fit, and otherwise a range that starts at a random one.
- In an **exchange**, two nodes swap digests and send each other what's missing. A **share** is one publisher's part of a message, and **news** is word of an end or a restart.
- In a **round**, each node **ticks** once, which makes a new **heartbeat**, and starts one exchange. A node's **patience** is how many ticks it waits for a silent member.

## Running a node
1. Start the node with a saved counter or the time as its generation. Give every node the same budget.
2. Once a round, call `tick`, and send what `start_exchange` returns to a random peer. A round is a second or so, and should be the same for every node. Pick from the down members too, or a cut network will never heal.
3. Pass each message that arrives to `receive`, and send each of its replies back. Unlike the example, a real program has to `catch` the refusals below, or one stray packet would stop it.

| Call | What it does |
|-|-|
| `Node.new(name, generation, budget, patience)` | Starts a node. The budget is 1200 bytes by default, and needs about 87 plus three times the name's size. The patience is 60 by default. |
| `set(key, value)` | Publishes a fact. It fails with `TooLarge` unless the name, key and value fit in the budget with about 46 bytes to spare, and with `HasLeft` after `leave`. |
| `delete(key)` | Withdraws a fact. |
| `get(publisher, key)`, `facts(publisher)`, `position(publisher)`, `publishers()` | Read the node's view. |
| `start_exchange()` | Returns a message for any peer. |
| `receive(message)` | Returns the `replies`, the `changes` to the view, and any names that it `skipped` as too long. Each change names a publisher, and its event is `joined`, `restarted`, `set(key, value)`, `deleted(key)`, `up` or `left`. |
| `tick()` | Returns a `down` for each member with which the patience has just run out, in order of name. |
| `up_members()` | Lists who is up, the node itself included, in order of name. |
| `patience()`, `set_patience(patience)` | Read and change the node's own patience, even after `leave`. A change returns a `down` or an `up` for each member that it now judges differently, in order of name. |
| `leave()` | Ends the node's own run. |
| `remove(member)` | Ends the run of a member that the node holds as down, and returns the changes. It fails with `NotDown` for any other name. |

`receive` can refuse a message in four ways:

| Refusal | What it means | What to do |
|-|-|-|
| `malformed` | The bytes aren't a gossip message. | Drop it. |
| `name_too_long` | It has nothing but publishers whose names are too long for this node's budget. | Drop it, and log it. |
| `superseded(generation)` | The peer's digest shows a run with this node's name that has got further. The clock may have gone back. | Stop if that run is live. Otherwise start a new node above that generation. |
| `removed(generation)` | The peer knows that this node was removed. It keeps its facts, but is no longer heard. | Start a new node above that generation. |

In a node's own exchanges, the last two give the highest generation of its name that the peer knows of. But **a peer can't warn of a run that it hasn't heard of,** so starting just above that may still reuse a generation. A saved counter avoids that.

## Who is alive
A sign of life is a member's joining, its restart, or a newer heartbeat of its current run. A new fact isn't one. A node reports a member `down` when it has ticked `patience` times since the last sign, and `up` at the next newer heartbeat. Joining or restarting makes a member up with no further report. A down member keeps its facts, which are still relayed.

Heartbeats travel in digests, so a larger cluster needs more patience:

| Nodes | Least patience with no false alarm | Use |
|-|-|-|
| 30 | 10 | 20 |
| 100 | 33 | 60, the default |
| 200 | 64 | 120 |

Each is the worst of five trials of bench/patience.stet (2,000 rounds, seeds 1 to 5), with the default budget, 21-byte names, five facts each, a time for the generation, and one message in ten lost. More rounds meet longer silences, so the last column about doubles it. Longer names, a smaller budget or more loss need more. **This advice needs peers to be picked at random.** In a fixed pattern such as a ring, live members are reported down.

A new patience takes effect at once, the ticks that have passed still count, and peers aren't told. To keep it in step with the cluster's size, do this before each tick, and handle the changes as you do the tick's:

```stet
wanted = max(20, node.publishers().size * 3 / 5)  // This gives the table's last column.
changes = node.set_patience(max(wanted, node.patience() - 1))
```

- **Count `publishers`, and not `up_members`,** since a down member takes room in digests until it's removed.
- **Raise it at once, but lower it by one a round,** since a silence that began in the larger cluster still counts. That reported nobody down in five trials in which 30 nodes grew to 200 and shrank back. Lowering it at once reported somebody down in all five.
- **Give it a floor,** since a patience below 1 panics. Check one that you read from outside with `Patience.of`.

## Leaving and removing
Nothing is removed automatically. When a member leaves or is removed, each node that holds that run or an earlier one reports `left` and a `deleted` for each fact, and drops the member. A later run is untouched, and is reported as `joined` where the member had gone.

**After `leave`, keep exchanging,** since the news only gets out in the node's replies. That takes longer when many leave at once, since they mostly tell each other.

| Nodes | Rounds until all who stayed knew | Go on for |
|-|-|-|
| 30 | 7 | 15 |
| 100 | 17 | 35 |
| 200 | 34 | 70 |

Each is the worst of 20 trials of bench/leaving.stet, under the conditions above: seeds 1 to 5, with one node leaving, half of them, about 85% and all but one. When 170 of 200 left, it took 18 to 20 rounds.

**A removal is believed, whoever made it,** and silence can't tell a dead member from a cut network. Each side of a cut holds the other as down, so even one node that's cut off can remove all the rest, and end their runs when the cut heals. It's only safe to remove a member when something else says that it has stopped, such as your orchestrator or an operator. If silence is all that you have, only let a node remove while it holds as up more than half of the cluster's intended size. That spares the larger side of a cut, but still ends the runs on the smaller one.

## How a message is shared
The publisher with the most missing updates goes first, oldest update first, and the room that's left goes to the next. Overwritten updates are never sent. About one message in eight starts with a random publisher, so that a busy one can't shut out the rest.

News never waits for facts, and gets a message of its own unless it fits beside them. A restart drops the old run's facts at once, but the new run's wait their turn.

In bench/main.stet, 100 nodes with five facts each agree from nothing in 8 rounds. 1,000 nodes take 119 rounds, at about 0.2 ms an exchange. An update takes time in proportion to its publisher's keys, so two nodes with 10,000 each agree in 0.4 s, and with 50,000 in 11 s.

## Limits
- **Peers are believed.** A damaged message can leave a wrong fact for good, and one from another cluster joins the two. So even on a closed network, send each with a checksum and your cluster's name, and drop any that doesn't match before `receive` sees it. Leave room for those when you choose the budget. On an open network, authenticate each message, with a different key for each cluster.
- **A reused generation can't always be detected.** Using two copies of one `Node` reuses one, so pass it with `edit`, and use only the stored one once it's in a list or a record.
- **A smaller budget holds facts back.** A node can't relay a fact that's too large for its own budget, or that publisher's later updates. Nor can it learn of a publisher whose name is too long for it. Peers keep sending those, which leaves less room for the rest.
- **A publisher that dies can leave its peers in disagreement.** If it dies before its last updates get out, two nodes at the same position may hold different facts of it, until it's removed or restarts.
- **A newcomer's joining waits behind busy publishers.** Where 99 nodes rewrote ten small facts a round, it took 242 rounds to reach them all in one trial, against 17 when they were idle.
- **Rewriting too fast hides keys.** While a publisher rewrites its facts faster than they can be sent, some may not arrive until it pauses. Keep what the whole cluster changes in a round well under one message, by writing less often or raising the budget.
- **Old deletions delay a newcomer.** A deleted key is remembered until its publisher restarts or goes, and is sent before that publisher's later facts. When 30 nodes had each deleted 1,000 keys, that took over 200 rounds. So reuse a small set of keys.
- **A node that hasn't heard of an end can still learn that run from a stale peer.** It reports `joined`, and then `left` once a peer that knows sees the run in its digest. From then on it keeps that name and generation in memory, until it restarts itself.

## What's proved
`stet prove` proves these for every input, short of running out of memory. The claims in each file give the exact conditions.

### For one node, whatever bytes it receives (gossip.stet)
Messages:
- No message is larger than the budget, and each reads back as it was written. `start_exchange` and `receive` always finish, and never panic.
- An exchange has at most six messages.
- A digest lists every known name that it covers. If it doesn't cover all names, it lists at least two.
- A refused message, fact or removal changes nothing.
- A digest is refused as `superseded` just when it shows this node's name further on than the node is. A message is refused as `removed` just when it ends the node's run, and the node hasn't left.

Facts:
- `set` and `delete` change just that key, and no message changes the node's own facts.
- Once a node knows of a restart, it holds no update from before it. Within a run, it never takes an update at or below a version that it has reached, and until that run ends, only drops one for a later one of the same key.
- If a digest is behind on a publisher that it covers, and the node's budget can relay that publisher, some reply has a share that's new to the peer. The node's own facts are excepted once it has left.
- A node takes the whole of another publisher's share if that starts just where the node has got to. The exceptions are a name that's too long, a run that has ended, and a message that also has a later restart or this node's removal. If the message is accepted, each name that's too long is in `skipped`.

Members:
- A member is down just when the ticks since its last sign of life have reached the current patience. A node is never down to itself. It sends the latest heartbeats that it holds.
- A tick or a change of patience changes no fact, and neither ends a run nor forgets an end. Only `set_patience` changes the patience.
- `remove` succeeds just for a member that's down, and ends just the run that's held and its earlier ones.
- A node learns of every other member's end in a message that it accepts, and never again holds that run or an earlier one.
- The first reply to a digest tells of the node's own leaving, and of the peer's removal if the node knows of it. Unless it's full of other news, it also tells of each known end of a run that the digest lists, and each restart that the digest covers and has missed. A name that's too long for the node may be left out, and so is its own restart once it has left. No other ends are sent.
- Replaying the changes that a call returns on the old view gives exactly the new one, including who is up. A known publisher is reported as `left` just when the node learns that its run ended, and otherwise as `restarted` just when its generation rose. Every other change makes a difference.

### For any two nodes, even if a clock went back (proved.stet)
- If a node refuses its peer's digest, or a reply to its own, as `removed` or `superseded`, it's given the highest generation of its name that the peer held or knew to have ended.
- Warning an old run never ends a later one. A run refuses none of another member's messages in either way, unless that member knows it to have ended, or has got further with its name.

### For a cluster of any size (proved.stet)
These hold after any series of calls, on a network that loses, repeats, delays and misdelivers messages. They assume that no message is damaged or forged, that a name has one live node, and that its generation rises at each restart.
- No digest claims a version while its node lacks an earlier update that's still current.
- A node that has reached a publisher's own position has exactly that publisher's facts.
- No node takes a run to have ended, unless that run or a later one really left or was removed.
- No message is refused, unless its receiver's run has really ended, or the budgets differ and all its publishers' names are too long.
- With equal budgets, any fact that a node holds fits in a message by itself.
- With equal budgets, gossip makes progress. If a peer is ahead on a publisher that a node's digest covers, its first reply takes the node further with some publisher, or tells it of a new end. That isn't proved if the digest is out of date, the peer holds a run that the node knows to have ended, or the peer knows that the node's run has ended.

### For choosing a message's facts (core/selection.stet)
- Each share starts just where the peer has got to, and skips nothing that the sender holds.
- A covered publisher's next update is only left out if it doesn't fit, or is the sender's own after it has left.
- From the second share on, those furthest behind come first, and no share takes room that a publisher who's further behind could have used.

## What's only tested
`stet test` checks these on examples, and against slow models on a bad network.
- Every node learns every fact in the end, within the limits above, even through nodes that have left. That depends on chance: partial digests have to come to cover every name, and a quiet publisher has to get its turn.
- Heartbeats and news reach everyone in good time, and the advice on patience raises no false alarm from 30 nodes to 200 and back.
- A node gives core/selection.stet all the room in a message, apart from restarts that didn't fit with the news, and sends just what that chose.
- The first share usually goes to the publisher that's furthest behind. Ties, and the start of a partial digest, go by a random stream that each run has to itself.
- A change of patience leaves a node's messages the same, byte for byte.
- Names and facts are refused at the sizes given above, and so is a message that's cut short, runs on or breaks the format.
- The changes of a restart or an end come in the right order, as does `up_members`, and `publishers` lists the right names.

`stet add` counts some unproved guards and four loops, but the proofs show that none fails or hangs in `start_exchange` or `receive`. The other calls have no such proof: `set`, `delete` and `tick` would panic after 2^63 changes or ticks in one run.
