# gossip
Each node in a cluster publishes a few facts about itself, as keys and values, and all the others eventually learn them. Two nodes swap digests, which give the highest version that they hold from each publisher, and then send each other what's missing. No message is larger than a budget of bytes that you choose. This is the Scuttlebutt protocol. The same messages tell each node who is alive, and who has gone.

The package does no input or output. You pick the peers and carry the bytes, over UDP or anything else. Messages may be lost, repeated or reordered.

## Using it
Add it to a project with `stet add PATH/TO/THIS/FOLDER cluster/gossip`.

```stet
import cluster/gossip { Change, Name, Node }

fn main() {
  generation = Clock.now().ms()  // This has to be higher each time that a node starts.
  names: List<Name> = ["web", "db", "cache"]
  var nodes = names.map(name => Node.new(name, generation, patience: 20))
  nodes[1].set("address", "10.0.0.1:5432")

  for round in 0..50 {
    if round == 10 { nodes.truncate(2) }  // cache dies without a word.
    if round == 45 { nodes[1].leave() }   // db goes on exchanging, to spread the news.

    // Nothing is removed automatically. Do it once you're sure that the member is dead.
    if round == 40 {
      changes = nodes[0].remove("cache")
      report(nodes[0], changes)
    }

    // Once a round, each node ticks and starts an exchange with a random peer.
    for me in 0..nodes.size {
      changes = nodes[me].tick()
      report(nodes[me], changes)
      peer = (me + 1 + Random.below(nodes.size - 1)) % nodes.size
      opening = nodes[me].start_exchange()
      deliver(edit nodes, opening, me, peer)
    }
  }

  Console.print(nodes[0].up_members().join(" "))  // web
}

// Stands in for the network.
fn deliver(edit nodes: List<Node>, message: [u8], sender: Int, receiver: Int) {
  received = nodes[receiver].receive(message) catch refusal {
    // This run is over. The program has to start again, with a higher generation.
    if refusal is :removed(_) | :superseded(_) { fail refusal }
    Log.line("dropped a message: {refusal}")
    return
  }

  for name in received.skipped { Log.line("{name} is too long a name for this node's budget") }
  report(nodes[receiver], received.changes)

  // allow(may-not-terminate): an exchange is at most three messages deep.
  for reply in received.replies { deliver(edit nodes, reply, receiver, sender) }
}

fn report(node: Node, changes: [Change]) {
  for change in changes {
    news = match change.event {
      :joined => "joined"
      :restarted => "restarted"
      :set(key, value) => "has {key} = {value}"
      :deleted(key) => "has no {key}"
      :down => "is down"
      :up => "is up"
      :left => "left"
    }

    Console.print("{node.name()}: {change.publisher} {news}")
  }
}
```

In a real program, a round is a second or so, and should be the same for every node. Pass each message that arrives to `receive`, and send its replies back. Pick each round's peer at random, and from the down members too, or a cut network will never heal. demo/main.stet also shows relaying, deleting and restarting.

| Call | What it does |
|-|-|
| `Node.new(name, generation, budget, patience)` | Starts a node. The budget is 1200 bytes by default, and needs about 87 plus three times the name's size. The patience is 60 ticks by default, and at least 1. |
| `set(key, value)` | Publishes a fact. It fails with `TooLarge` unless the name, key and value fit in the budget with about 46 bytes to spare, and with `HasLeft` after `leave`. |
| `delete(key)` | Withdraws a fact. |
| `tick()` | Makes a new heartbeat, and returns a `down` for each member with which the patience has just run out, in order of name. |
| `patience()`, `set_patience(patience)` | Read and change the node's own patience, even after `leave`. A change returns a `down` or an `up` for each member that it now judges differently, in order of name. |
| `start_exchange()` | Returns a message for any peer. The exchange carries updates both ways. |
| `receive(message)` | Returns `replies`, `changes` and `skipped` (see Budgets). Each change names a publisher, and its event is `joined`, `restarted`, `set(key, value)`, `deleted(key)`, `up` or `left`. |
| `get(publisher, key)`, `facts(publisher)`, `publishers()` | Read the node's view, which includes its own facts. |
| `position(publisher)` | Returns the generation and version that the node has reached. |
| `up_members()` | Lists who is up, the node itself included, in order of name. |
| `leave()` | Ends the node's own run. Go on exchanging, since the news only gets out in its replies. See Leaving and removing for how long. |
| `remove(member)` | Ends the run of a member that the node holds as down, and returns the changes. It fails with `NotDown` for any other name. |

`receive` fails with `malformed`, with `name_too_long` if the message has nothing but publishers whose names are too long for this node's budget, or with `superseded(generation)` if the peer's digest shows a run with this node's name that has got further than this one. That can mean that the clock went back, so start a new node with a higher generation. It fails with `removed(generation)` if the peer knows that this node was removed. The node keeps its facts, but has to start again above that generation to be heard.

In a node's own exchanges, both refusals give the highest generation of its name that the peer knows of, held or ended. But **a peer can't warn of a run that it hasn't heard of,** so starting just above that may still reuse a generation that another node holds. A saved counter avoids that.

## Who is alive
A sign of life is a member's joining, its restart, or a heartbeat of its current run that's newer than the one held. A new fact isn't one. A node reports a member `down` when it has ticked `patience` times since the last sign, and `up` at the next newer heartbeat. Joining or restarting makes a member up with no further report. A down member keeps its facts, which are still relayed.

A new patience takes effect at once, and the ticks that have passed still count. Lowering it reports `down` each member that has already been silent for that long, and raising it reports `up` each down member that hasn't. Peers aren't told.

Heartbeats travel in digests, so the more names there are, the longer each waits for its turn:

| Nodes | Least patience with no false alarm | Use |
|-|-|-|
| 30 | 10 | 20 |
| 100 | 33 | 60, the default |
| 200 | 64 | 120 |

Each is the worst of five runs of bench/patience.stet (2,000 rounds, seeds 1 to 5), with the default budget, 21-byte names, five facts each, a time for the generation, one exchange a round from each node to a random peer, and one message in ten lost. Longer runs meet longer silences, so the last column about doubles it. Longer names, a smaller budget or more loss need more.

**This advice needs peers to be picked at random.** In a fixed pattern such as a ring, heartbeats travel far more slowly, and live members are reported down.

A patience below 1 is the caller's mistake, and panics. If you compute it, give it a floor, as below. If you read it from outside, check it with `Patience.of`.

To keep the patience in step with a cluster that grows or shrinks, do this each round, before the tick:

```stet
wanted = max(20, node.publishers().size * 3 / 5)  // This gives the table's last column.
changes = node.set_patience(max(wanted, node.patience() - 1))
report(node, changes)
```

- **Count `publishers`, and not `up_members`,** since a down member takes its room in digests until it's removed.
- **Raise it at once, but lower it by one a round,** since a silence that began in the larger cluster still counts.

Under the table's conditions, that reported nobody down in five runs in which 30 nodes grew to 200 and shrank back. Lowering it at once reported somebody down in all five.

## Leaving and removing
When a member leaves or is removed, each node that holds that run or an earlier one reports `left` and a `deleted` for each fact, and drops the member. A later run is untouched, and is reported as `joined` where the member had gone. A peer is told when its digest lists the ended run, so once nobody holds it, it takes no room in any message between the others.

**After `leave`, keep exchanging.** A few rounds are too few when many leave at once, since they mostly tell each other.

| Nodes | Rounds until all who stayed knew | Go on for |
|-|-|-|
| 30 | 7 | 15 |
| 100 | 17 | 35 |
| 200 | 34 | 70 |

Each is the worst of 20 runs of bench/leaving.stet, under the conditions of the table above: seeds 1 to 5, with one node leaving, half of them, about 85% and all but one. When 170 of 200 left, it took 18 to 20 rounds.

**A removal is believed, whoever made it.** One node that's cut off holds all the rest as down. If it removes them, it ends all their runs when the cut heals. So it's only safe to remove a member when something other than its silence says that it has stopped, such as your orchestrator or an operator. If silence is all that you have, only let a node remove while it holds as up more than half of the cluster's intended size. That spares the larger side of a cut, but still ends the runs on the smaller one.

There are two limits:
- **Silence can't tell a dead member from a cut network.** Each node judges for itself, and each side of a cut holds the other as down. If they remove each other, nodes on both sides are told `removed` when it heals.
- **A node that hasn't heard of an end can still learn that run from a stale peer.** It reports `joined`, and then `left` once a peer that knows sees it in a digest. A node that restarts has forgotten every end.

## What to know
- **Sharing a message.** The publisher with the most missing updates goes first, oldest update first, and the room that's left goes to the next. Overwritten updates are never sent. About one message in eight starts with a random publisher, so that a busy one can't shut out the rest.
- **News of ends and restarts** never waits for facts, and gets a message of its own unless it fits beside them. So an exchange has at most six messages. A restart drops the old run's facts at once, but the new run's wait their turn, and so does a newcomer's joining.
- **Large clusters.** A digest that doesn't fit lists a run of names, from a random one, and the exchange covers just those.
- **Restarts.** A higher generation drops all of a publisher's earlier facts. Never use one twice, since that can't always be detected. Using two copies of one `Node` does just that, so pass it with `edit`, and use only the stored one once it's in a list or a record.
- **Budgets.** Give every node the same one. A node can't relay a fact that's too large for its own, or that publisher's later updates. Nor can it learn of a publisher whose name is too long for it. `receive` lists those in `skipped`, and takes the rest of the message. Peers keep sending them, which leaves less room for the rest.
- **Memory.** A deleted key is remembered until its run ends. A departed member's name and generation are remembered for good.
- **Old deletions delay a newcomer.** It's sent them before their publisher's later facts. When 30 nodes had each deleted 1,000 keys, that took over 200 rounds. So reuse a small set of keys. A restart clears a publisher's deletions.
- **Rewriting too fast.** While a publisher rewrites its facts faster than they can be sent, some of its keys may not arrive. Keep what the whole cluster changes in a round well under one message, by writing less often or raising the budget. The missing keys arrive once the writing pauses.
- **Trust.** Peers are believed, and messages have no checksum or cluster name. A damaged one can leave a wrong fact for good, and one from another cluster joins the two. So **even on a closed network,** send each with a checksum and your cluster's name, and drop any that doesn't match before `receive` sees it. Leave room for those when you choose the budget. On an open network, authenticate each message, with a different key for each cluster.
- **Speed.** In bench/main.stet, 100 nodes with five facts each agree from nothing in 8 rounds. 1,000 nodes take 119 rounds, at about 0.2 ms an exchange. An update takes time in proportion to its publisher's keys, so two nodes with 10,000 each agree in 0.4 s, and with 50,000 in 11 s.

## What's proved
A *run* is one generation of one node, and it *ends* when that node leaves or is removed. A node's *view* is all that it holds. A *share* is one publisher's updates in a message. A digest *covers* the names that it asks about, including any that its node hasn't heard of. No proof allows for running out of memory.

**For one node, whatever bytes it receives** (gossip.stet)

Messages:
- No message from `start_exchange` or `receive` has more bytes than the budget. Both calls always finish, and never panic.
- Every message that a node makes reads back as it was written (core/layout.stet).
- A digest covers every name, or else an unbroken range with at least two known names in it. It lists every known name that it covers.
- An exchange has at most six messages: two digests, and two messages of updates for each.
- A refused message changes nothing.
- A digest is refused as `superseded` just when its sender, or one of its publishers, has this node's name and is further on than this node is. Another member's partial digest may not list that name.
- A share whose publisher's name is too long for the node doesn't hold back the other shares. If the message is accepted, that name is in `skipped`.

Facts:
- `set` and `delete` change just that key of the node's own facts, and a change takes the next version. A refused fact changes nothing, and no message changes the node's own facts.
- A node never goes back to a publisher's earlier generation. Once it knows of a restart, it holds no update from before it.
- Within a run, a node never takes an update at or below a version that it has reached. It drops an update only for a later one of the same key, at a restart, or when that run has ended.
- If a digest is behind on a publisher that it covers, and the node's budget can relay that publisher, then some reply has a share that's news to the peer, whatever ends are due and whoever has left. The node's own facts are excepted once it has left.
- A node takes the whole of another publisher's share if that starts just where the node has got to. The exceptions are a name that's too long, a run that has ended, and a message that also has a later restart or this node's removal.

Who is alive:
- A member is down just when the node's ticks since its last sign of life have reached the current patience. A node is never down to itself.
- Each tick is one new heartbeat, and changes no fact or version. A node sends the heartbeats that it holds, and keeps the latest that it's given for each run that it holds.
- No fact holds back the news of a restart. The first reply to a digest tells of each restart that the digest covers and has missed, unless that reply has no facts and is full of other news. That includes a member that the digest doesn't list, if the node knows that its earlier run ended. A node that has left doesn't tell of its own.
- A node's patience is the last one that it was given. Changing it changes no fact, version, generation, heartbeat or count of ticks, and neither ends a run nor forgets an end. Giving it the same one again does nothing.

Leaving and removal:
- A node never forgets that another's run has ended, and never again holds that run or an earlier one.
- `remove` succeeds just for a member that's down, and ends just the run that's held and its earlier ones. A refused removal changes nothing, and nor does leaving again.
- A node learns of every other member's end in a message that it accepts.
- A message is refused as `removed` just when it has the end of the node's own run or a later one, and the node hasn't left.
- The first reply to a digest tells of the node's own leaving, and of the peer's removal if the node knows of it. As far as there's room, it also tells of each known end of a run that the digest lists, and it tells of no others. An end may be left out if its name is too long for the node.

Reported changes:
- Replaying the changes from `receive`, `tick`, `set_patience` or `remove` on the old view gives exactly the new one, including who is up. Each `joined`, `set`, `deleted`, `down`, `up` and `left` is news.
- A known publisher is reported as `left` just when the node learns that its run ended, and otherwise as `restarted` just when its generation rose.
- The reports from `tick` and `set_patience` are in order of name.

**For any two nodes, even if a clock went back** (proved.stet)
- If a node refuses its peer's digest, or a reply to its own, as `removed` or `superseded`, it's given the highest generation of its name that the peer held or knew to have ended.
- Warning an old run never ends a later one. A run refuses none of another member's messages in either way, if that member doesn't know it to have ended, and hasn't got further with its name.

**For a cluster of any size** (proved.stet)

These hold after any series of starts, restarts, sets, deletes, ticks, changes of patience, leavings, removals and exchanges, on a network that loses, repeats, delays and misdelivers messages. They assume that every message arrives just as one of these nodes made it, that a name has one live node, and that its generation rises at each restart.
- No digest claims a version while its node lacks an earlier update that's still current.
- A node that has reached a publisher's own generation and version has exactly that publisher's facts.
- No node takes a run to have ended, unless that run or a later one really left or was removed.
- No message is refused, unless its receiver's run has really ended, or the budgets differ and all its publishers' names are too long.
- If all the nodes have had one budget, any fact that a node holds fits in a message by itself.
- With one budget, gossip makes progress. If a peer is ahead of a node on a publisher that the node's digest covers, the peer's first reply takes the node further with some publisher, or tells it of a new end. That isn't proved if:
  - the node's view has changed since it made the digest,
  - the peer holds a run that the node knows to have ended, which may be the peer's own, or
  - the peer knows that the node's run has ended.

**For choosing what goes in a message** (core/selection.stet)
- Each share starts just where the peer's digest says that it has got to, skips nothing that the sender holds, and is news to that peer.
- A covered publisher's next update is only left out if it doesn't fit in the room that's left, or is the sender's own after it has left.
- From the second share on, those furthest behind come first, and no share takes room that a publisher who's further behind could have used.

The last two are proved of the function that chooses. That `Node` gives it all the room, apart from any restarts that overflow the message of news, and sends just what it chose, is only tested.

## What's only tested
- Every node learns every fact in the end, apart from those of ended runs. But while a publisher rewrites its facts faster than they can be sent, some of its keys may never arrive. The proof shows that a reply makes progress, but the rest depends on chance: that partial digests come to cover every name, and that a quiet publisher isn't starved. tests/cluster.tests checks that a cluster agrees once its bad network heals, and tests/budgets.tests that nodes with different budgets learn all that can reach them.
- That heartbeats and news of ends reach everyone, and how soon. tests/cluster.tests checks who is held and who is up against a slow model, and tests/scale.tests runs 100 nodes with no false alarm, and 30 after 1,000 others have come and gone. It also runs the advice on patience, from 30 nodes to 200 and back.
- That a fact of any accepted size gets all the way through nodes that have left, and past constant news of others (tests/large_facts.tests).
- How soon a restart reaches everyone in a busy cluster (tests/scale.tests), and that restarts which overflow the first reply go ahead of the facts in the second (tests/restarts.tests).
- The first share usually goes to the publisher that's furthest behind, ties go by chance, and each run of each node has its own random stream.
- That a partial digest starts at a random name.
- That a change of patience leaves a node's messages the same, byte for byte.
- The exact sizes at which a name or a fact is refused.
- That a message is refused if it's cut short, runs on or breaks the format. There's no checksum, so other damage, such as a changed byte in a value, is believed.
- The order in which the changes of a restart or an end are reported, the order of `up_members`, and what `publishers` returns.

## What's checked at run time
The build keeps guards on some lookups and arithmetic, and `stet add` counts those and four loops. The proofs above show that in `start_exchange` and `receive`, no guard fails and every loop ends. The other calls have no such proof: `set`, `delete` and `tick` would panic after 2^63 changes or ticks in one run. Passing a patience below 1 panics too.
