// What a mirror's host would bill: the bytes that really left, on the day that they left. The
// mirror never sees this, so it's an independent check on the ledger.
import ./billing { Month, ResetDay }
import ./units { Amount, Speed }

pub type Purpose = download | copy_to_peer

// Bytes leaving at an even speed.
pub data Flow { purpose: Purpose, size: Amount, began: Moment, speed: Speed }

pub fn Flow.ends(self) -> Moment { @began + units.transfer_time(@size, @speed) }

// Bytes leave a whole second's worth at a time, at the end of that second.
pub fn Flow.sent_by(self, now: Moment) -> Amount {
  claim if now >= @began { result == sent_by(self, now) }

  seconds = (now - @began).seconds()
  if seconds >= @size.ceil_div(@speed) { @size } else { seconds * @speed }
}

pub spec fn sent_by(flow: Flow, now: Moment) -> Int {
  if now <= flow.began { 0 } else { min(flow.size, (now - flow.began).seconds() * flow.speed) }
}

// The bytes that left on one day. `unsent` is what open flows still had to send as it ended, and
// `last_began` is when the newest of its flows began.
data Day { downloads: Int = 0, copies: Int = 0, unsent: Int = 0, last_began: Moment? = none }

// `earlier` is what the first billing month had used before the run began.
pub type Meter { begins: Moment, reset_day: ResetDay, earlier: Amount, days: List<Day> }

pub fn Meter.new(begins: Moment, days: Size, reset_day: ResetDay, earlier: Amount) -> Meter {
  Meter { begins, reset_day, earlier, days: List.filled(days, Day {}) }
}

// All that the meter has recorded for one purpose.
pub spec fn Meter.total(self, purpose: Purpose) -> Int {
  match purpose {
    :download => @days.sum(day => day.downloads)
    :copy_to_peer => @days.sum(day => day.copies)
  }
}

// Records a flow that has stopped, finished or not. Its bytes may span days, and so months.
pub fn Meter.record(edit self, flow: Flow, stopped: Moment) {
  claim every purpose: Purpose {
    @total(purpose)
      == (old self).total(purpose)
        + if purpose == flow.purpose { sent_by(flow, stopped) } else { 0 }
  }

  var from = flow.began
  while from < stopped {
    // What the flow sent before `from` is on the meter.
    invariant every purpose: Purpose {
      @total(purpose)
        == (old self).total(purpose) + if purpose == flow.purpose { sent_by(flow, from) } else { 0 }
    }

    midnight = from.round_down(24h) + 24h
    until = min(midnight, stopped)
    bytes = flow.sent_by(until) - flow.sent_by(from)
    edit day = @days[(from - @begins) / 24h]
    match flow.purpose {
      :download => day.downloads += bytes
      :copy_to_peer => day.copies += bytes
    }

    if until == midnight { day.unsent += flow.size - flow.sent_by(until) }
    day.last_began = max(day.last_began else flow.began, flow.began)
    from = until
  }
}

pub data Bill {
  month: Month,
  earlier: Int,
  downloads: Int = 0,
  copies: Int = 0,
  daily_totals: List<Int> = [],  // the total at the end of each of its days within the run
  unsent: Int = 0,               // what open flows still had to send as the month or the run ended
  last_began: Moment? = none,    // when the newest of its flows began
}

pub fn Bill.total(self) -> Int { @earlier + @downloads + @copies }

// The allowance that the month ended with, if the donor's last change before then was to `wanted`.
// A cut can't take back what was already sent or promised. But that's no excuse for a mirror that
// has begun a transfer since, so its overdraft would still show.
pub fn Bill.allowance_after(self, changed: Moment, wanted: Amount) -> Int {
  if @last_began is some(began) and began >= changed { return wanted }
  max(wanted, @total() + @unsent)
}

// One bill for each billing month that the run touches.
pub fn Meter.bills(self) -> List<Bill> {
  claim result.sum(bill => bill.downloads) == @total(:download)
  claim result.sum(bill => bill.copies) == @total(:copy_to_peer)
  claim result.sum(bill => bill.earlier) == @earlier

  var bills = List<Bill>()
  var bill = Bill { month: billing.month_at(@begins, @reset_day), earlier: @earlier }
  for index, day in @days {
    invariant bills.sum(done => done.downloads) + bill.downloads
      == @days[..index].sum(past => past.downloads)
    invariant bills.sum(done => done.copies) + bill.copies
      == @days[..index].sum(past => past.copies)
    invariant bills.sum(done => done.earlier) + bill.earlier == @earlier

    morning = @begins + 24h * index
    if morning >= bill.month.ends {
      bills.push(bill)
      bill = Bill { month: billing.month_at(morning, @reset_day), earlier: 0 }
    }

    bill.downloads += day.downloads
    bill.copies += day.copies
    bill.daily_totals.push(bill.total())
    bill.unsent = day.unsent
    if day.last_began is some(began) { bill.last_began = max(bill.last_began else began, began) }
  }

  bills.push(bill)
  bills
}
