import gossip { Change, Node }

// Runs one whole exchange, and returns the changes that the opener saw.
pub fn exchange(edit opener: Node, edit peer: Node) -> ignorable List<Change> {
  var changes = List<Change>()
  for reply in deliver(opener.start_exchange(), opener, edit peer).replies {
    received = deliver(reply, peer, edit opener)
    changes.extend(received.changes)
    for last in received.replies { expect deliver(last, opener, edit peer).replies.is_empty() }
  }

  changes
}

fn deliver(message: [u8], sender: Node, edit receiver: Node) -> gossip.Received {
  expect message.size <= sender.budget
  receiver.receive(message)
}
