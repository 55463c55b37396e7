// Decides whether moving a file from one mirror to another is worth its copy.
import ./demand { Demand }
import ./units { Amount, Speed }

// A mirror that has to pass a file along starts this long before the file would exhaust it.
const lead_time = 2h

// Bytes in a forecast, which may be far more than any allowance.
pub type Estimate = i128

// How a mirror expects its billing month to end.
pub data Outlook {
  room: Amount,        // neither spent nor promised
  reserve: Estimate,   // kept for sending busy files away
  forecast: Estimate,  // downloads expected until the reset
  resets: Moment,
}

// Negative if the mirror expects to run out.
pub fn Outlook.spare(self) -> Estimate { i128(@room) - @reserve - @forecast }

// Whether the mirror can spare one download of a file, beside the copy that would send it on. No
// move to it has any relief otherwise.
pub fn Outlook.has_room_for(self, size: Amount) -> Bool { @spare() >= 2 * size }

// The downloads that won't fit in the allowance. The reserve is left out, since keeping it is no
// reason to spend it.
fn Outlook.shortfall(self) -> Estimate { @forecast - @room }

// A file, as the work that it brings to whoever is responsible for it.
pub data Load { size: Amount, demand: Demand }

pub fn Load.expected_bytes(self, now: Moment, from: Moment, until: Moment) -> Estimate {
  claim result == @size * @demand.expected(now, from, until)

  i128(@size) * @demand.expected(now, from, until)
}

// What a copy has to send, and how long that takes.
pub data Cost { bytes: Amount, time: Duration }

// The cost of copying a file to a mirror that has `kept` this much of it.
pub fn Cost.new(size: Amount, kept: Amount, speed: Speed) -> Cost {
  require kept <= size

  Cost { bytes: size - kept, time: units.transfer_time(size - kept, speed) }
}

// A move that pays for itself. Only this module can make one.
pub type Deal { pub readonly relief: Amount, pub readonly cost: Amount }
  claim @relief > @cost

// The bytes of downloads that a move is about.
data Stakes {
  size: Amount,
  cost: Amount,
  here: Estimate,          // from when the copy would be done, until the sender's reset
  there: Estimate,         // the same, until the receiver's reset
  soon: Estimate,          // from now, until the lead time after the copy would be done
  shut_out: Estimate = 0,  // those of `here` that the sender's reserve would turn away
}

// `from` counts the file in its forecast, and `to` doesn't. An outlook on a month that has ended
// says nothing about this one. `shut_out_until` is how long the sender expects to refuse the file
// for its reserve's sake.
pub fn appraise(
  load: Load,
  cost: Cost,
  from: Outlook,
  to: Outlook,
  now: Moment,
  shut_out_until: Moment? = none,
) -> Deal? {
  claim if result is some(deal) {
    downloads = load.expected_bytes(now, now + cost.time, from.resets)
    shut_out = if shut_out_until is some(until) {
      load.expected_bytes(now, now + cost.time, until)
    } else {
      0
    }

    needed = max(min(downloads, from.forecast - from.room), shut_out)
    spare = to.room - to.reserve - to.forecast - load.size
    deal.cost == cost.bytes
      and now < to.resets
      and deal.relief == min(needed, spare / load.size * load.size)
  }

  // A mirror serves a download whole or not at all. So the peer has to be able to pay for every
  // download that the relief counts any part of, and for a copy besides.
  claim if result is some(deal) {
    downloads = (deal.relief + load.size - 1) / load.size
    to.forecast + to.reserve + (downloads + 1) * load.size <= to.room
  }

  // So a sender loses no move by passing over the peers that have no room.
  claim if not to.has_room_for(load.size) { result is none }

  if to.resets <= now { return none }
  arrives = now + cost.time
  stakes = Stakes {
    size: load.size,
    cost: cost.bytes,
    here: load.expected_bytes(now, arrives, from.resets),
    there: load.expected_bytes(now, arrives, to.resets),
    soon: load.expected_bytes(now, now, arrives + lead_time),
    shut_out: load.expected_bytes(now, arrives, shut_out_until else arrives),
  }

  weigh(stakes, from, to)
}

// What the move would gain after its copy, if the peer could afford anything. That's enough to
// choose an offer by, but a copy needs a Deal.
pub fn best_gain(
  load: Load,
  cost: Cost,
  from: Outlook,
  now: Moment,
  shut_out_until: Moment? = none,
) -> Estimate? {
  arrives = now + cost.time
  here = load.expected_bytes(now, arrives, from.resets)
  shut_out = load.expected_bytes(now, arrives, shut_out_until else arrives)
  gain = turned_away(here, shut_out, from) - cost.bytes
  if gain > 0 { gain } else { none }
}

// What the sender would turn away if it kept the file.
fn turned_away(here: Estimate, shut_out: Estimate, from: Outlook) -> Estimate {
  max(min(here, from.shortfall()), shut_out)
}

fn weigh(stakes: Stakes, from: Outlook, to: Outlook) -> Deal? {
  // The receiver has to keep enough to send the whole file on in its turn.
  capacity = to.spare() - stakes.size

  // Relief is the downloads that the sender would turn away, and the receiver can afford in full.
  affordable = capacity / stakes.size * stakes.size
  relief = min(turned_away(stakes.here, stakes.shut_out, from), affordable)
  if relief <= stakes.cost { return none }
  if capacity < stakes.there and not must_pass_along(stakes, from, capacity) { return none }
  Deal {
    relief: Amount.of(relief) else panic("relief is within the peer's room"),
    cost: stakes.cost,
  }
}

// A file that the peer can't carry to its reset either will have to move again. So it waits until
// the sender's own share is nearly gone, and goes only to a peer with over twice as much. Otherwise
// two mirrors would spend their allowances copying it back and forth.
fn must_pass_along(stakes: Stakes, from: Outlook, capacity: Estimate) -> Bool {
  own_share = from.spare() + stakes.here

  // Forecasts count whole downloads, so `soon` is 0 for a file that is asked for less often than
  // the lead time. A share that can't pay for one download is gone all the same.
  own_share < max(stakes.soon, stakes.size) and capacity > 2 * own_share
}
