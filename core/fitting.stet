// Fits the items of a message's news into the room that it has left.

pub data Fitted<T> { taken: List<T>, left_out: List<T> }

// Takes each item in turn if it fits, and takes its size out of the room.
pub fn fit<T: Copy + Equal>(items: [T], size_of: pure fn(T) -> Int, edit room: Int) -> Fitted<T> {
  require room >= 0
  claim 0 <= room == old room - result.taken.sum(size_of)
  claim every item in result.taken { items.has(item) }
  claim every item in result.left_out { items.has(item) }
  claim every item in items { result.taken.has(item) or size_of(item) > room }

  // No item loses its room to a later one.
  claim every i in 0..items.size {
    result.taken.has(items[i]) or items[..i + 1].sum(size_of) > old room
  }

  var taken = List<T>(), left_out = List<T>()
  for index, item in items {
    invariant 0 <= room == old room - taken.sum(size_of)
    invariant every done in items[..index] { taken.has(done) or size_of(done) > room }
    invariant room >= old room - items[..index].sum(size_of)
    invariant every i in 0..index {
      taken.has(items[i]) or items[..i + 1].sum(size_of) > old room
    }

    size = size_of(item)
    if size > room {
      left_out.push(item)
    } else {
      room -= size
      taken.push(item)
    }
  }

  Fitted { taken, left_out }
}
