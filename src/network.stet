// The links between mirrors, which delay and lose messages, and break copies.
import random { Rng }
import ./messages { Message }
import ./scenario { Network }

pub type Links { conditions: Network, rng: Rng }

pub fn Links.new(conditions: Network, rng: Rng) -> Links { Links { conditions, rng } }

// How long a message takes, or none if it's lost. Delays vary, so messages overtake each other.
pub fn Links.delay(edit self, message: Message) -> Duration? {
  if @is_lost() { return none }
  lateness = if message is :report(_) { @conditions.report_delay.length } else { 0s }
  lateness + @up_to(@conditions.latency.length)
}

// How long the link stays up for a copy that needs this long. One with nothing to send can't break.
pub fn Links.copy_lasts(edit self, needed: Duration) -> Duration {
  if needed > 0s and @is_lost() { @up_to(needed - 1us) } else { needed }
}

fn Links.is_lost(edit self) -> Bool { @rng.below(100) < @conditions.loss_percent }

fn Links.up_to(edit self, limit: Duration) -> Duration { 1us * @rng.between(0, limit.micros()) }
