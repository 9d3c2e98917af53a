// What a node knows of whether one run of a member is alive.

// Counts a run's ticks. Unlike a version, only the latest matters, so there's no gap to leave.
pub type Heartbeat = Int where it >= 0

pub data Pulse { heartbeat: Heartbeat = 0 }
