// A mirror's account of its allowance. Bytes are promised here before any of them is sent, so the
// allowance holds however late the mirror learns what a transfer really used.
import ./billing { ResetDay }
import ./units { Amount }

// Names one promise of one mirror. A number is never used twice.
pub type Ticket = Int

// `wanted` is what the donor wants to give in a month. The allowance is more only after a cut, for
// bytes that were already spent or promised.
pub type Ledger {
  pub readonly wanted: Amount,
  pub readonly allowance: Amount,
  pub readonly reset_day: ResetDay,
  pub readonly resets: Moment,
  pub readonly spent: Amount,
  pub readonly promised: Amount = 0,
  pub readonly promises: Map<Ticket, Amount> = Map(),
  next_ticket: Ticket = 0,
}
  claim @spent + @promised <= @allowance
  claim @allowance == max(@wanted, @spent + @promised)
  claim @promised == @promises.values().sum()
  claim every ticket, _ in @promises { ticket < @next_ticket }

  // Only the donor can raise the allowance.
  claim every method except [change_allowance] {
    @wanted == old @wanted and @allowance <= old @allowance
  }

// `spent` is what this billing month has already used.
pub fn Ledger.new(allowance: Amount, reset_day: ResetDay, spent: Amount, now: Moment) -> Ledger {
  require spent <= allowance
  claim result.allowance == allowance and result.spent == spent and result.promised == 0
  claim result.wanted == allowance

  resets = billing.month_at(now, reset_day).ends
  Ledger { wanted: allowance, allowance, reset_day, resets, spent }
}

// A cut can't take back bytes that are spent or promised. It takes the rest at once, and those as
// they're freed.
pub fn Ledger.change_allowance(edit self, wanted: Amount) {
  claim identical(self, Ledger { ..old self, wanted, allowance: @allowance })

  @wanted = wanted
  @allowance = max(wanted, @spent + @promised)
}

// The bytes that can still be promised this month.
pub fn Ledger.room(self) -> Amount {
  claim result + @spent + @promised == @allowance  // The mirror's claims are in terms of this.

  @allowance - @spent - @promised
}

// When the billing month that `now` is in ends.
pub spec fn resets_at(ledger: Ledger, now: Moment) -> Moment {
  if now < ledger.resets { ledger.resets } else { billing.month_at(now, ledger.reset_day).ends }
}

// Begins a new month if one is due. Open promises carry over whole, since any of their bytes may
// leave after the reset.
pub fn Ledger.advance(edit self, now: Moment) {
  claim @spent == if now < old @resets { old @spent } else { 0 }
  claim @resets == resets_at(old self, now)
  claim identical(self, Ledger {
    ..old self,
    allowance: @allowance,
    spent: @spent,
    resets: @resets,
  })

  if now < @resets { return }
  @spent = 0
  @allowance = max(@wanted, @promised)
  @resets = billing.month_at(now, @reset_day).ends
}

// Sets bytes aside for one transfer, if they fit.
pub fn Ledger.promise(edit self, bytes: Amount) -> Ticket? {
  claim every ticket, other in old @promises { @promises.get(ticket) == other }
  claim (result is not none) == (bytes <= (old self).room())
  claim @spent == old @spent and @allowance == old @allowance and @resets == old @resets
  claim if result is some(ticket) {
    not (old @promises).has(ticket)
      and @promises.get(ticket) == bytes
      and @promised == old @promised + bytes
  } else {
    identical(self, old self)
  }

  if bytes > @room() { return none }
  ticket = @next_ticket
  @next_ticket += 1
  @promises[ticket] = bytes
  @promised += bytes
  ticket
}

// Charges what a transfer sent, and frees the rest of its promise. Settling twice changes nothing.
pub fn Ledger.settle(edit self, ticket: Ticket, sent: Amount) {
  require if @promises.get(ticket) is some(bytes) { sent <= bytes }
  claim @spent == old @spent + if (old @promises).has(ticket) { sent } else { 0 }
  claim not @promises.has(ticket)
  claim every other: Ticket {
    other == ticket or @promises.get(other) == (old @promises).get(other)
  }

  bytes = @promises.swap_remove(ticket) else return
  @promised -= bytes
  @spent += sent
  @allowance = max(@wanted, @spent + @promised)
}

// After a crash nobody knows how far the open transfers got. So they are charged in full, to the
// month in which the mirror went down. That may have begun since the ledger was last saved.
pub fn Ledger.recover(edit self, went_down: Moment, now: Moment) {
  require went_down <= now
  claim is_recovered(old self, self, went_down, now)

  @advance(went_down)
  @spent += @promised
  @promised = 0
  @promises.clear()
  @advance(now)
}

// Whether the promises were charged to the month in which the mirror went down, and no later one.
pub spec fn is_recovered(before: Ledger, after: Ledger, went_down: Moment, now: Moment) -> Bool {
  if after.promised != 0 { return false }
  if now >= resets_at(before, went_down) {
    return after.spent == 0 and after.resets == billing.month_at(now, before.reset_day).ends
  }

  earlier = if went_down < before.resets { before.spent } else { 0 }
  after.spent == earlier + before.promised and after.resets == resets_at(before, went_down)
}
