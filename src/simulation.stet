// Runs a scenario: it brings requests, messages and crashes to the mirrors, and carries out what
// they decide. It makes no decision for them.
part simulation/accounts, simulation/copying

import random
import ./agenda { Agenda }
import ./copies { Arrival, CopyLog, Fault, Row }
import ./history { History, Reason, Refusal, Tally }
import ./ledger { Ledger, Ticket }
import ./messages { Message, Parcel }
import ./meter { Flow, Meter, Purpose }
import ./mirror { Action, Mirror, Placement, Settings, Shipment }
import ./network { Links }
import ./scenario { Scenario }
import ./traffic { Stream }
import ./units { Amount, FileId, MirrorId }

type Event =
  | release(FileId)
  | request(FileId, Stream)
  | tick(MirrorId)
  // boxed, to keep the agenda's entries small
  | arrival(from: MirrorId, to: MirrorId, Box<Message>)
  | transfer_stops(MirrorId, Ticket)
  | crash(MirrorId, down_for: Duration)
  | restart(MirrorId)
  | allowance_change(MirrorId, Amount)

// `outages` counts the crashes that are keeping it down, since they may overlap. `went_down` is
// when the first of them came.
type Server { mirror: Mirror, outages: Int = 0, went_down: Moment = Moment.epoch() }

type Transfers = Map<(MirrorId, Ticket), Transfer>
type Transfer { flow: Flow, cargo: Cargo }
type Cargo = download(FileId) | parcel(Parcel, to: MirrorId, Row)

type World {
  scenario: read Scenario,
  now: Moment,
  agenda: Agenda<Event> = Agenda.new(),
  links: Links,
  servers: List<Server>,
  transfers: Transfers = Map(),
  copies: CopyLog = CopyLog.new(),
  history: History,  // which gets its moves from `copies` as the run ends
}
  // The meters miss nothing. An event takes no time, so no byte leaves during one, and a transfer
  // that stops in it has to take all that it has sent to its mirror's meter.
  claim every method {
    @now == old @now and every id: MirrorId {
      every purpose: Purpose {
        bytes_out(self, id, purpose, @now) == bytes_out(old self, id, purpose, @now)
      }
    }
  }

  // No request goes missing. `start_download` and `open_transfer` are halfway through one.
  claim every method except [start_download, open_transfer] {
    every file: FileId { missing(self, file) == missing(old self, file) }
  }

// The same seed gives the same requests, with or without handovers.
pub fn run(scenario: Scenario, seed: Int, with_handovers: Bool) -> History {
  // Every request was served, cut off or turned away, or is still under way.
  claim every file: FileId { unsettled(result, file) == 0 }

  var world = World.new(scenario, seed, with_handovers)
  while world.agenda.next_before(scenario.ends()) is some((at, event)) {
    world.now = at
    world.handle(event)
  }

  world.finish()
}

fn World.new(scenario: Scenario, seed: Int, with_handovers: Bool) -> World {
  claim every file: FileId { missing(result, file) == 0 }

  now = scenario.begins()
  ids = List.filled_by(scenario.mirrors.size, index => MirrorId(index))
  starts_on_several = Frozen.of(placements_of(scenario))
  var servers = List<Server>(), meters = List<Meter>()
  for index, donor in scenario.mirrors {
    peers = ids.filter(id => with_handovers and id != ids[index])
    copy_speed = scenario.network.copy_speed.bytes
    settings = Settings { id: ids[index], peers, copy_speed, starts_on_several }
    account = Ledger.new(donor.allowance.bytes, donor.reset_day, donor.used.bytes, now)
    servers.push(Server { mirror: Mirror.new(settings, account) })
    meters.push(Meter.new(now, scenario.days, donor.reset_day, donor.used.bytes))
  }

  links = Links.new(scenario.network, random.stream(seed, 0))
  record = History { meters, tallies: List.filled(scenario.files.size, Tally {}) }
  var world = World { scenario, now, links, servers, history: record }

  // These are added first, so that each comes before all else at its moment.
  for change in scenario.allowance_changes {
    id = scenario.mirror_named(change.mirror)
    world.agenda.add(change.at, :allowance_change(id, change.allowance.bytes))
  }

  for index, _ in scenario.files { world.plan_file(FileId(index), seed) }
  for crash in scenario.crashes {
    world.agenda.add(crash.at, :crash(scenario.mirror_named(crash.mirror), crash.down_for.length))
  }

  // The mirrors' timers are out of step.
  for id in ids {
    world.agenda.add(now + mirror.tick_period * Int(id) / ids.size, :tick(id))
  }

  world
}

// Only the files that start on several mirrors have one.
fn placements_of(scenario: Scenario) -> Map<FileId, Placement> {
  var placements = Map<FileId, Placement>()
  for index, file in scenario.files {
    if file.mirrors.size == 1 { continue }
    mirrors = Set.of(scenario.first_mirrors(file))
    appears = file.release?.at else scenario.begins()
    placements[FileId(index)] = Placement { mirrors, appears }
  }

  placements
}

fn World.plan_file(edit self, id: FileId, seed: Int) {
  file = @scenario.files[Int(id)]
  var appears = @now
  if file.release is some(release) {
    appears = release.at
    @agenda.add(appears, :release(id))
    rng = random.stream(seed, 2 * Int(id) + 2)
    @plan_request(id, traffic.rush(rng, appears, release.downloads, release.half_life.length))
  } else {
    share = file.per_day / F64(file.mirrors.size)
    for first in @scenario.first_mirrors(file) {
      @servers[Int(first)].mirror.adopt(id, file.size.bytes, @now, per_day: share)
    }
  }

  @plan_request(id, traffic.steady(random.stream(seed, 2 * Int(id) + 1), appears, file.per_day))
}

fn World.plan_request(edit self, file: FileId, take stream: Stream) {
  if stream.next() is some(at) { @agenda.add(at, :request(file, stream)) }
}

fn World.is_up(self, id: MirrorId) -> Bool { @servers[Int(id)].outages == 0 }

fn World.handle(edit self, event: Event) {
  match event {
    :release(id) => {
      file = @scenario.files[Int(id)]
      for first in @scenario.first_mirrors(file) {
        @servers[Int(first)].mirror.publish(id, file.size.bytes, @now)
      }
    }
    :request(file, stream) => {
      @request(file)
      @plan_request(file, stream)
    }
    :tick(id) => {
      if @is_up(id) { @carry_out(id, @servers[Int(id)].mirror.tick(@now)) }
      @agenda.add(@now + mirror.tick_period, :tick(id))
    }
    :arrival(from, to, message) => @deliver(from, to, message.value)
    :transfer_stops(id, ticket) => @stop_transfer(id, ticket, :link_lost)
    :crash(id, down_for) => @crash(id, down_for)
    :restart(id) => {
      edit server = @servers[Int(id)]
      server.outages -= 1
      if server.outages == 0 { server.mirror.restart(server.went_down, @now) }
    }
    // A mirror that's down does nothing with it until its restart.
    :allowance_change(id, wanted) => @servers[Int(id)].mirror.change_allowance(wanted)
  }
}

// A downloader tries each holder in turn, as a package manager does with its list. A file's
// requests start with as many different holders as it had first mirrors, in rotation.
fn World.request(edit self, file: FileId) {
  claim requested(@history, file) == requested(old @history, file) + 1
  claim if turned_away(@history, file) != turned_away(old @history, file) {
    every server in @servers { cannot_serve(server, file) }
  }

  turn = @history.tallies[Int(file)].requested % @scenario.files[Int(file)].mirrors.size
  start = @find_holder(file, turn)
  @history.tallies[Int(file)].requested += 1
  var refusals = List<Refusal>()
  for step in 0..@servers.size {
    invariant every tried in 0..@servers.size {
      if start <= tried < start + step or tried < start + step - @servers.size {
        cannot_serve(@servers[tried], file)
      }
    }

    index = if start + step < @servers.size { start + step } else { start + step - @servers.size }
    id = MirrorId(index)
    if not @servers[index].mirror.shelf.files.has(file) { continue }
    reason: Reason = if not @is_up(id) {
      :down
    } else {
      match @servers[index].mirror.request(file, @now) {
        :promised(ticket) => return @start_download(id, ticket, file)
        :exhausted => :exhausted
        :reserved => :reserved
        :not_here => panic("a holder has the file")
      }
    }

    refusals.push(Refusal { mirror: id, reason })
  }

  @history.turn_away(file, refusals, @now)
}

// The place among the servers of the file's holder that has `skipped` others before it.
fn World.find_holder(self, file: FileId, skipped: Int) -> Int {
  claim 0 <= result < @servers.size

  var seen = 0
  for index, server in @servers {
    if not server.mirror.shelf.files.has(file) { continue }
    if seen == skipped { return index }
    seen += 1
  }

  panic("a file is on fewer mirrors than it started on")
}

fn World.open_transfer(edit self, from: MirrorId, ticket: Ticket, transfer: Transfer) {
  require transfer.flow.began == @now

  if @transfers.put((from, ticket), transfer) is not none { panic("a ticket is never used twice") }
}

fn World.start_download(edit self, id: MirrorId, ticket: Ticket, file: FileId) {
  @history.admit(file)
  size = @scenario.files[Int(file)].size.bytes
  speed = @scenario.network.download_speed.bytes
  flow = Flow { purpose: :download, size, began: @now, speed }
  @open_transfer(id, ticket, Transfer { flow, cargo: :download(file) })
  @agenda.add(flow.ends(), :transfer_stops(id, ticket))
}

fn World.carry_out(edit self, id: MirrorId, take actions: List<Action>) {
  for action in take actions {
    match take action {
      :send(to, message) => if @links.delay(message) is some(delay) {
        @agenda.add(@now + delay, :arrival(id, to, Box.of(message)))
      }
      :start_copy(shipment) => @start_copy(id, shipment)
      :let_go(file, origin) => @copies.note_let_go(file, origin, id, @now)
    }
  }
}

fn World.deliver(edit self, from: MirrorId, to: MirrorId, message: Message) {
  if @is_up(to) {
    @carry_out(to, @servers[Int(to)].mirror.receive(from, message, @now))
  }
}

// `fault` is the cause, if the transfer isn't complete. One that a crash has stopped is long gone.
fn World.stop_transfer(edit self, from: MirrorId, ticket: Ticket, fault: Fault) {
  transfer = @transfers.swap_remove((from, ticket)) else return
  sent = transfer.flow.sent_by(@now)
  is_whole = sent == transfer.flow.size
  @history.meters[Int(from)].record(transfer.flow, @now)
  if @is_up(from) { @servers[Int(from)].mirror.end_transfer(ticket, sent, @now) }
  match transfer.cargo {
    :download(file) => {
      edit tally = @history.tallies[Int(file)]
      if is_whole { tally.served += 1 } else { tally.cut_off += 1 }
    }
    :parcel(parcel, to, row) => if is_whole and @is_up(to) {
      @complete_copy(from, to, parcel, sent, row)
    } else {
      @deliver_copy(from, to, parcel, sent)
      @copies.note_break(row, sent, fault)
    }
  }
}

fn World.crash(edit self, id: MirrorId, down_for: Duration) {
  if @is_up(id) { @servers[Int(id)].went_down = @now }
  @servers[Int(id)].outages += 1
  @agenda.add(@now + down_for, :restart(id))
  for (from, ticket), transfer in copy @transfers {
    if from == id {
      @stop_transfer(from, ticket, :sender_down)
    } else if transfer.cargo is :parcel(_, to, _) and to == id {
      @stop_transfer(from, ticket, :receiver_down)
    }
  }
}

// Bills the transfers that are still going, and notes where each file has ended up, and how.
fn World.finish(take self) -> History {
  claim every id: MirrorId {
    every purpose: Purpose {
      metered(result, id, purpose) == bytes_out(old self, id, purpose, old @scenario.ends())
    }
  }

  claim every file: FileId { unsettled(result, file) == missing(old self, file) }

  var history = take @history
  history.moves = @copies.moves()
  bill_open_transfers(edit history, @transfers, @scenario.ends())
  for index, server in @servers {
    for file, _ in server.mirror.shelf.files {
      history.tallies[Int(file)].holders.push(MirrorId(index))
    }
  }

  history
}

fn bill_open_transfers(edit history: History, transfers: Transfers, end: Moment) {
  claim every id: MirrorId {
    every purpose: Purpose {
      metered(history, id, purpose)
        == metered(old history, id, purpose) + unmetered(transfers.entry_list(), id, purpose, end)
    }
  }

  claim every file: FileId {
    unsettled(history, file)
      == unsettled(old history, file) - downloading(transfers.entry_list(), file)
  }

  for at, entry in transfers.entry_list() {
    invariant every id: MirrorId {
      every purpose: Purpose {
        metered(history, id, purpose)
          == metered(old history, id, purpose)
            + unmetered(transfers.entry_list()[..at], id, purpose, end)
      }
    }

    history.meters[Int(entry.key.0)].record(entry.value.flow, end)
    if entry.value.cargo is :download(file) { history.tallies[Int(file)].under_way += 1 }
  }
}
