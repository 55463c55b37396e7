// Chooses which file to offer next, and to which peer.
part of mirror

// Offers the move that ranks highest, if the mirror expects to run out. There's one new offer for
// each tick, so that the next one allows for it.
fn Mirror.propose_handover(edit self, now: Moment) -> List<Action> {
  claim every action in result { action is :send(_, :offer(_)) }
  claim every action in result { is_well_aimed(action, self) }

  // A forecast of every file is costly, so it's made only if some file could move.
  if @settings.peers.is_empty() or not @shelf.files.any((_, held) => held.is_busy) { return [] }
  outlook = @outlook(now, file => @memory.handovers.has(file))
  if outlook.spare() >= 0 { return [] }
  proposals = @proposals(outlook, now)
  best = proposals.max_by(proposal => proposal.rank) else return []
  @memory.handovers[best.file] = Handover { to: best.to, stage: :offered, since: now }
  [:send(best.to, :offer(@offer(best.file, now)))]
}

type Proposal { file: FileId, to: MirrorId, rank: Rank }

// Every move that may be offered now, and would pay for itself.
fn Mirror.proposals(self, outlook: Outlook, now: Moment) -> List<Proposal> {
  claim every proposal in result { not @has_other_copy(proposal.to, proposal.file) }

  candidates = @candidates(now)
  first_day_ends = @shelf.first_day_ends(now)
  var proposals = List<Proposal>()
  for file, held in @shelf.files {
    invariant every proposal in proposals { not @has_other_copy(proposal.to, proposal.file) }

    if not @may_offer(file, held, outlook) { continue }
    until = shut_out_until(held.load.size, outlook, first_day_ends)
    for candidate in candidates {
      if not @may_take(candidate, file, held.load.size) { continue }
      cost = Cost(held.load.size, held.most_kept_by(candidate.peer), @settings.copy_speed)
      worth = candidate.weigh(held.load, cost, outlook, now, until) else continue
      rank =
        rank_of(@memory.offer_kind(file, candidate.peer, now), candidate.turn, worth) else continue
      proposals.push(Proposal { file, to: candidate.peer, rank })
    }
  }

  proposals
}

// A file that's larger than all that's left can only go to a peer with a part of it.
fn Mirror.may_offer(self, file: FileId, held: Holding, outlook: Outlook) -> Bool {
  held.is_busy
    and not @memory.handovers.has(file)
    and (held.load.size <= outlook.room or not held.peer_parts.is_empty())
}

// When a fleet is short, the test for room rules out nearly every move before any forecast is made.
fn Mirror.may_take(self, candidate: Candidate, file: FileId, size: Amount) -> Bool {
  if candidate.outlook is some(figures) and not figures.has_room_for(size) { return false }
  not @has_other_copy(candidate.peer, file)
}

// A peer that may be offered a file now, with its figures if it has reported on its present month.
type Candidate { peer: MirrorId, turn: Turn, outlook: Outlook? }

// The order settles ties: it's that of the peers' first reports, and for the others, the settings'.
fn Mirror.candidates(self, now: Moment) -> List<Candidate> {
  reported = @memory.usage.keys().filter(peer => @memory.present_outlook(peer, now) is not none)
  unreported = @settings.peers.filter(peer => @memory.present_outlook(peer, now) is none)
  (reported + unreported).filter_map(peer => {
    if @memory.resting_until.get(peer) is some(until) and now < until { return none }
    outlook = @memory.present_outlook(peer, now)
    Candidate { peer, turn: @memory.turn(peer, has_reported: outlook is not none, now), outlook }
  })
}

// A peer's figures, unless they're about a month that has ended.
fn Memory.present_outlook(self, peer: MirrorId, now: Moment) -> Outlook? {
  outlook = (try @usage.get(peer)).outlook
  if now < outlook.resets { outlook } else { none }
}

// The greatest rank is offered first. Like `Turn` and `Worth`, ranks compare by their fields in
// order, and true is greater than false.
type Rank {
  is_fresh: Bool,  // Retries come behind every other offer.
  turn: Turn,
  rests_waited: Int = 0,  // Otherwise retries that gain more could keep one waiting for good.
  worth: Worth,
}

Rank is Ordered

// An offer that's resting has no rank, since it isn't made.
fn rank_of(kind: OfferKind, turn: Turn, worth: Worth) -> Rank? {
  match kind {
    :fresh => Rank { is_fresh: true, turn, worth }
    :resting => none
    :retry(rests_waited) => Rank { is_fresh: false, turn, rests_waited, worth }
  }
}

// Once a peer has declined a file for another holder's copy, that offer rests, and is then a retry.
type OfferKind = fresh | resting | retry(rests_waited: Int)

fn Memory.offer_kind(self, file: FileId, peer: MirrorId, now: Moment) -> OfferKind {
  declined = @retries.get((file, peer)) else return :fresh
  if now < declined + peer_rest { :resting } else { :retry((now - declined) / peer_rest) }
}

// Whose turn it is for an offer.
type Turn {
  is_responsive: Bool,
  has_reported: Bool = false,  // of a responsive peer, on its present month
  silent_for: Duration = 0s,   // Silent peers take turns, since any of them may be back.
}

Turn is Ordered

// A peer that's down keeps its good figures. So one that timed out counts as silent, whatever they
// say, until it makes new ones.
fn Memory.turn(self, peer: MirrorId, has_reported: Bool, now: Moment) -> Turn {
  if @timed_out.get(peer) is some(at)
      and not (@usage.get(peer) is some(usage) and usage.made >= at) {
    return Turn { is_responsive: false, silent_for: now - at }
  }

  Turn { is_responsive: true, has_reported }
}

// What a move would gain after its copy. On a tie, the peer with more to spare gets the file.
type Worth {
  gain: Estimate,
  is_unlimited: Bool = false,  // A peer with no report counts as able to afford anything.
  peer_spare: Estimate = 0,
}

Worth is Ordered

// This is none if the sender can't pay for the copy, or the move wouldn't be worth it.
fn Candidate.weigh(
  self,
  load: Load,
  cost: Cost,
  sender: Outlook,
  now: Moment,
  shut_out_until: Moment?,
) -> Worth? {
  if cost.bytes > sender.room { return none }
  if @outlook is some(figures) {
    deal = try trade.appraise(load, cost, sender, figures, now, shut_out_until)
    Worth { gain: i128(deal.relief) - deal.cost, peer_spare: figures.spare() }
  } else {
    Worth { gain: try trade.best_gain(load, cost, sender, now, shut_out_until), is_unlimited: true }
  }
}
