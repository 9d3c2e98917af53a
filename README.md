# gossip
Each node in a cluster publishes a few facts about itself, as keys and values, and all the others eventually learn them. Two nodes swap digests, which give the highest version that they hold from each publisher, and then send each other what's missing. No message is larger than a budget of bytes that you choose. This is the Scuttlebutt protocol.

The package does no input or output. You pick the peers and carry the bytes, over UDP or anything else. Messages may be lost, repeated or reordered.

## Using it
Add it to a project with `stet add PATH/TO/THIS/FOLDER cluster/gossip`.

```stet
import cluster/gossip { Node }

fn main() {
  generation = Clock.now().ms()  // This has to be higher each time that a node starts.
  var db = Node.new("db", generation), web = Node.new("web", generation)
  db.set("address", "10.0.0.1:5432")

  deliver(web.start_exchange(), edit web, edit db)
  Console.print(web.get("db", "address") else "unknown")  // 10.0.0.1:5432
}

// Stands in for the network.
fn deliver(message: [u8], edit sender: Node, edit receiver: Node) {
  received = receiver.receive(message) catch refusal {
    Log.line("dropped a message: {refusal}")
    return
  }

  for name in received.skipped { Log.line("{name} is too long a name for this node's budget") }
  for change in received.changes {
    if change.event is :joined { Console.print("{receiver.name()} met {change.publisher}") }
  }

  // allow(may-not-terminate): an exchange is at most three messages deep.
  for reply in received.replies { deliver(reply, edit receiver, edit sender) }
}
```

In a real program, send `start_exchange()` to a random peer every second or so. Pass each message that arrives to `receive`, and send its replies back. demo/main.stet also shows relaying, deleting and restarting.

| Call | What it does |
|-|-|
| `Node.new(name, generation, budget)` | Starts a node. The budget is 1200 bytes by default, and needs about 41 plus twice the name's size. |
| `set(key, value)` | Publishes a fact. It fails with `TooLarge` unless the name, key and value fit in the budget with about 36 bytes to spare. |
| `delete(key)` | Withdraws a fact. |
| `start_exchange()` | Returns a message for any peer. The exchange carries updates both ways. |
| `receive(message)` | Returns `replies`, `changes` and `skipped` (see Budgets). Each change names a publisher, and its event is `joined`, `restarted`, `set(key, value)` or `deleted(key)`. |
| `get(publisher, key)`, `facts(publisher)`, `publishers()` | Read the node's view, which includes its own facts. |
| `position(publisher)` | Returns the generation and version that the node has reached. |

`receive` fails with `malformed`, with `name_too_long` if every publisher in the message has a name that's too long for this node's budget, or with `superseded(generation)` if the peer's digest shows a run with this node's name that has got further than this one. That can mean that the clock went back, so start a new node with a higher generation.

## What to know
- **Sharing a message.** The publisher with the most missing updates goes first, oldest update first, and the room that's left goes to the next. Overwritten updates are never sent. About one message in eight starts with a random publisher, so that a busy one can't shut out the rest.
- **Large clusters.** A digest that doesn't fit lists a run of names, from a random one, and the exchange covers just those.
- **Restarts.** A higher generation drops all of a publisher's earlier facts. Never use one twice, since that can't always be detected. Using two copies of one `Node` does just that, so pass it with `edit`, and use only the stored one once it's in a list or a record.
- **Budgets.** Give every node the same one. A node can't relay a fact that's too large for its own, or that publisher's later updates. Nor can it learn of a publisher whose name is too long for it. `receive` lists those in `skipped`, and takes the rest of the message. Peers keep sending them, which leaves less room for the rest.
- **Memory.** A deleted key is remembered until its publisher restarts, and a publisher is never forgotten. To notice dead nodes, publish a heartbeat and watch its changes.
- **Trust.** Peers are believed. On an open network, authenticate each message before `receive` sees it.
- **Speed.** In bench/main.stet, 100 nodes with five facts each agree from nothing in 8 rounds. 1,000 nodes take 104 rounds, at about 0.2 ms an exchange. An update takes time in proportion to its publisher's keys, so two nodes with 10,000 each agree in 0.4 s, and with 50,000 in 11 s.

## What's proved
The proofs are about `Node`'s calls and the real bytes between them. They don't cover running out of memory.

**For one node, whatever bytes it receives** (gossip.stet):
- No message from `start_exchange` or `receive` has more bytes than the budget. Both calls always end, and never panic.
- Each of its digests covers every name, or else lists at least two and covers every name from each to the next.
- An exchange ends after at most four messages: two digests, and one message of updates for each.
- `set` and `delete` change just that key of the node's own facts, and a change takes the next version. A refused fact or message changes nothing, and no message changes the node's own facts.
- A node never goes back to a publisher's earlier generation, and never takes an update at or below a version that it has reached. It drops an update only for a later one of the same key, or at a restart.
- If another publisher's updates start just where the node has got to, it takes them to their end, unless that name is too long for it or the same message has a later restart.
- Updates from before a restart that the node knows of are ignored, and none that it held outlives the news of a restart.
- A name that's too long for the node doesn't hold back the other publishers in a message, and is always reported.
- A digest is refused as `superseded` just when it shows this node's name further on than this node is.
- Replaying the reported changes on the old view gives exactly the new one. Each `joined`, `set` and `deleted` is news, and a known publisher is reported as `restarted` just when its generation rose.
- Every message that a node makes reads back as it was written (core/layout.stet).

**For a cluster of any size** (proved.stet), after any series of starts, restarts, sets, deletes and exchanges, on a network that loses, repeats, delays and misdelivers messages. This assumes that every message was made by one of these nodes, that a name has one live node, and that its generation rises at each restart.
- No digest claims a version while its node lacks an earlier update that's still current.
- A node that has reached a publisher's own position has exactly that publisher's facts.
- No message is refused, unless the budgets differ and all its publishers' names are too long.
- If all the nodes have had one budget, each can send any fact that it holds, and gossip never stalls: when a peer is ahead of a node on a publisher that the node's digest covers, the peer's first reply takes that node further with some publisher. That's for a node whose view hasn't changed since it made the digest.

**For choosing what goes in a message** (core/selection.stet and core/summary.stet):
- Each publisher's share starts just where the peer's digest says that it has got to, skips nothing that the sender holds, and is news to that peer.
- A covered publisher's next update is only left out if it doesn't fit in the room that's left. A digest lists every known name that it covers.
- From the second share on, those furthest behind come first, and no share takes room that a publisher who's further behind could have used.

## What's only tested
- Every node learns every fact in the end. The proof shows that each reply makes progress, but the rest depends on chance: that partial digests come to cover every name, and that a quiet publisher isn't starved. tests/cluster.tests checks that a cluster agrees once its bad network heals, and tests/budgets.tests that nodes with different budgets learn all that can reach them.
- The first share usually goes to the publisher that's furthest behind, ties go by chance, and each run of each node has its own random stream.
- That a partial digest starts at a random name, and that `Node` fills its whole budget.
- The exact sizes at which a name or a fact is refused, and that damaged bytes are refused.
- The order in which a restart's changes are reported, and what `publishers` returns.

## What's checked at run time
The build keeps guards on some lookups and arithmetic, and `stet add` counts those and three loops. The proofs above show that in `start_exchange` and `receive`, no guard fails and every loop ends. The other calls have no such proof: `set` and `delete` would panic after 2^63 changes in one run.
