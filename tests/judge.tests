// A slow model of whom one node should hold, and hold as up. It goes only by the node's own calls
// and the messages that it took.
import gossip { Generation, Name, Patience }
import ../core/wire

// One run's heartbeat, as a message gives it.
data Beat { name: Name, generation: Generation, heartbeat: Int }

data Sign { beat: Beat, at_tick: Int }

pub type Judge {
  name: Name,
  pub patience: Patience,
  ticks: Int = 0,
  signs: List<Sign> = [],
  ends: List<(Name, Generation)> = [],
}

pub fn Judge.new(name: Name, patience: Patience) -> Judge { Judge { name, patience } }

pub fn Judge.tick(edit self) { @ticks += 1 }

pub fn Judge.end(edit self, name: Name, generation: Generation) { @ends.push((name, generation)) }

pub fn Judge.knows_ended(self, name: Name, generation: Generation) -> Bool {
  @ends.any(end => end.0 == name and end.1 >= generation)
}

pub fn Judge.receive(edit self, bytes: [u8]) {
  message = wire.decode(bytes)
  if message is some(:updates(ends, _)) {
    for end in ends { @end(end.publisher, end.generation) }
  }

  for beat in beats_in(bytes) {
    is_sign = if @last_sign(beat.name)?.beat is some(held) and held.generation >= beat.generation {
      held.generation == beat.generation and held.heartbeat < beat.heartbeat
    } else {
      message is some(:updates(_, _))  // Nobody joins or restarts by being listed in a digest.
    }

    if is_sign { @signs.push(Sign { beat, at_tick: @ticks }) }
  }
}

// Returns none if the member shouldn't be held at all.
pub fn Judge.is_up(self, name: Name) -> Bool? {
  if name == @name { return true }
  sign = try @last_sign(name)
  if @knows_ended(name, sign.beat.generation) { return none }
  @ticks - sign.at_tick < @patience
}

// A node sends its own count of ticks, and the latest heartbeat that it has had from each other.
pub fn Judge.expect_true_beats(self, sent: [u8]) {
  for beat in beats_in(sent) {
    if beat.name == @name {
      expect beat.heartbeat == @ticks
    } else {
      expect @last_sign(beat.name)?.beat == beat
    }
  }
}

fn Judge.last_sign(self, name: Name) -> Sign? { @signs.last_where(sign => sign.beat.name == name) }

fn beats_in(bytes: [u8]) -> List<Beat> {
  match wire.decode(bytes) else panic("a node sent a malformed message") {
    :opening(digest) | :answer(digest) => (digest.entries + [digest.sender]).map(entry => {
      Beat {
        name: entry.publisher,
        generation: entry.position.generation,
        heartbeat: entry.heartbeat,
      }
    })
    :updates(_, shares) => shares.map(share => {
      Beat { name: share.publisher, generation: share.delta.generation, heartbeat: share.heartbeat }
    })
  }
}
