# gossip
Each node in a cluster publishes a few facts about itself, as keys and values, and all the others eventually learn them. Two nodes swap digests, which give the highest version that they hold from each publisher, and then send each other what's missing. No message is larger than a budget of bytes that you choose. This is the Scuttlebutt protocol.

The package does no input or output. You pick the peers and carry the bytes, over UDP or anything else. Messages may be lost, repeated or reordered.

## Using it
Add it to a project with `stet add PATH/TO/THIS/FOLDER cluster/gossip`.

```stet
import cluster/gossip { Node }

fn main() {
  generation = Clock.now().ms()  // This has to be higher each time that a node starts.
  var db = Node.new("db", generation), web = Node.new("web", generation)
  db.set("address", "10.0.0.1:5432")

  deliver(web.start_exchange(), edit web, edit db)
  Console.print(web.get("db", "address") else "unknown")  // 10.0.0.1:5432
}

// Stands in for the network.
fn deliver(message: [u8], edit sender: Node, edit receiver: Node) {
  received = receiver.receive(message) catch refusal {
    Log.line("dropped a message: {refusal}")
    return
  }

  for change in received.changes {
    if change.event is :joined { Console.print("{receiver.name()} met {change.publisher}") }
  }

  // allow(may-not-terminate): an exchange is at most three messages deep.
  for reply in received.replies { deliver(reply, edit receiver, edit sender) }
}
```

In a real program, send `start_exchange()` to a random peer every second or so. Pass each message that arrives to `receive`, and send its replies back. demo/main.stet also shows relaying, deleting and restarting.

| Call | What it does |
|-|-|
| `Node.new(name, generation, budget)` | Starts a node. The budget is 1200 bytes by default, and needs at least 41 plus twice the name's size. |
| `set(key, value)` | Publishes a fact. It fails with `TooLarge` unless the name, key and value fit in the budget with about 36 bytes to spare. |
| `delete(key)` | Withdraws a fact. |
| `start_exchange()` | Returns a message for any peer. The exchange carries updates both ways. |
| `receive(message)` | Returns `replies` and `changes`. Each change names a publisher, and its event is `joined`, `restarted`, `set(key, value)` or `deleted(key)`. |
| `get(publisher, key)`, `facts(publisher)`, `publishers()` | Read the node's view, which includes its own facts. |
| `position(publisher)` | Returns the generation and version that the node has reached. |

`receive` fails with `malformed`, with `name_too_long` if a publisher's name doesn't fit this node's budget, or with `superseded(generation)` if the peer knows of another run that has this node's name. That can mean that the clock went back, so start a new node with a higher generation.

## What to know
- **Sharing a message.** The publisher with the most missing updates goes first, oldest update first, and the room that's left goes to the next. Overwritten updates are never sent. About one message in eight starts with a random publisher, so that a busy one can't shut out the rest.
- **Large clusters.** A digest that doesn't fit lists a run of names, from a random one, and the exchange covers just those.
- **Restarts.** A higher generation drops all of a publisher's earlier facts. Never use one twice, since that can't always be detected.
- **Budgets.** Give every node the same one. A node can't relay a fact that's too large for its own, or that publisher's later updates.
- **Memory.** A deleted key is remembered until its publisher restarts, and a publisher is never forgotten. To notice dead nodes, publish a heartbeat and watch its changes.
- **Trust.** Peers are believed. On an open network, authenticate each message before `receive` sees it.
- **Speed.** In bench/main.stet, 100 nodes with five facts each agree from nothing in 8 rounds. 1,000 nodes take 104 rounds, at about 0.2 ms an exchange. An update takes time in proportion to its publisher's keys, so two nodes with 10,000 each agree in 0.4 s, and with 50,000 in 11 s.

## What's proved
These hold for every call that returns.
- No message from `start_exchange` or `receive` has more bytes than the budget.
- Whatever bytes a node receives, it never goes back to a publisher's earlier generation, never takes an update at or below a version that it has reached, and keeps its own facts. A refused message changes nothing.
- Updates from before a restart that the node knows of are ignored, and none that it held outlives the news of a restart.
- A digest never claims a version while its node lacks an earlier update that's still current. proved.stet shows that selecting updates, applying them, publishing and restarting each keep that true, in any order. It assumes honest peers and rising generations. That `Node` joins those steps correctly, and that a message's bytes read back as they were written, are only tested.

## What's only tested
- Every node learns every fact in the end, and the reported changes match the view exactly. tests/cluster.tests checks those and the rules above against a full history, on a network that loses, repeats, delays and misdelivers messages.
- Those furthest behind go first, messages are filled, and a quiet publisher isn't starved.
- Any fact that `set` accepts fits in a message.
- Damaged bytes cause no panic. Indexes and arithmetic that the compiler couldn't prove safe are checked at run time.
