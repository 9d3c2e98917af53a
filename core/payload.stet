// What a message of updates carries: shares and ends.
import ./pulse { Heartbeat }
import ./replica { Delta, Generation }
import ./view { Name, View }

// One publisher's part of a message. Without the heartbeat, a node that had just learned of a run
// would take any of its old heartbeats for a new one.
pub data Share { publisher: Name, delta: Delta, heartbeat: Heartbeat }

// News that a publisher's run has ended, and so have all its earlier ones.
pub data End { publisher: Name, generation: Generation }

// The claims are written in these terms.

pub spec fn Share.is_about(self, name: Name, generation: Generation) -> Bool {
  @publisher == name and @delta.generation == generation
}

pub spec fn Share.is_cut_from(self, sender: View) -> Bool {
  sender.replicas.get(@publisher) is some(held)
    and @delta.is_cut_from(held)
    and @heartbeat == held.pulse.heartbeat
}
