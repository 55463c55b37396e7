// When people ask for a file. Each stream has its own generator, so a seed gives the same requests
// whatever the mirrors and the network do.
import random { Rng }

pub type Stream { rng: Rng, shape: Shape, begins: Moment, seconds: F64 = 0.0 }

type Shape = steady(per_day: F64) | rush(waiting: Int, half_life: Duration)

// Requests at random, at this average pace.
pub fn steady(rng: Rng, begins: Moment, per_day: F64) -> Stream {
  Stream { rng, shape: :steady(per_day), begins }
}

// One request from each of a crowd. Half of those still waiting come in each half-life.
pub fn rush(rng: Rng, begins: Moment, crowd: Int, half_life: Duration) -> Stream {
  Stream { rng, shape: :rush(crowd, half_life), begins }
}

// The time of the next request, or none if there are no more, or it's beyond the calendar.
pub fn Stream.next(edit self) -> Moment? {
  mean_gap = try @mean_gap()
  if @shape is :rush(waiting, half_life) { @shape = :rush(waiting - 1, half_life) }
  @seconds -= mean_gap * (1.0 - @rng.float()).ln()
  @begins + (try Duration.from_float_seconds(@seconds))
}

fn Stream.mean_gap(self) -> F64? {
  match @shape {
    :steady(per_day) if per_day > 0.0 => 86_400.0 / per_day
    :rush(waiting, half_life) if waiting > 0 =>
      half_life.float_seconds() / (F64(2).ln() * F64(waiting))
    else => none
  }
}
