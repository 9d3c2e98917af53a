const names: List<Name> = ["a", "b", "c", "d", "e"]

fn covered(listed: List<Name>, is_partial: Bool) -> List<Name> {
  position = Position { generation: 1, version: 1 }
  entries = listed.map(publisher => Entry { publisher, position, heartbeat: 0 })
  digest = Digest { sender: Entry { publisher: "a", position, heartbeat: 0 }, entries, is_partial }
  names.filter(name => digest.covers(name))
}

test "a whole digest covers every name" { expect covered(["b", "d"], is_partial: false) == names }

test "a partial digest covers the names from its first to its last" {
  expect covered(["b", "d"], is_partial: true) == ["b", "c", "d"]
  expect covered(["d", "b"], is_partial: true) == ["a", "b", "d", "e"]
  expect covered(["c"], is_partial: true) == ["c"]
  expect covered([], is_partial: true).is_empty()
}
