// What a node knows of whether one run of a member is alive.

// Counts a run's ticks. Unlike a version, only the latest matters, so there's no gap to leave.
pub type Heartbeat = Int where it >= 0

// How many ticks without a sign of life make a member down.
pub type Patience = Int where it >= 1

// Each run starts with a new one, which is how joining and restarting count as signs of life.
pub data Pulse {
  heartbeat: Heartbeat = 0,
  silent_ticks: Int = 0,  // How often the holder has ticked since the last sign of life.
  is_down: Bool = false,
}

// Counts one of the holder's ticks, and returns whether the member has just gone down.
pub fn Pulse.wait(edit self, patience: Patience) -> Bool {
  @silent_ticks += 1
  if @is_down or @silent_ticks < patience { return false }
  @is_down = true
  true
}

// Judges the silence so far by a new patience, and returns whether that changed the verdict.
pub fn Pulse.rejudge(edit self, patience: Patience) -> Bool {
  was_down = @is_down
  @is_down = @silent_ticks >= patience
  @is_down != was_down
}

// Takes in a heartbeat of this run, and returns whether the member has just come up.
pub fn Pulse.hear(edit self, heartbeat: Heartbeat) -> Bool {
  if heartbeat <= @heartbeat { return false }
  was_down = @is_down
  self = Pulse { heartbeat }
  was_down
}
