// Three mirrors act at once on a network far worse than the command's: any message ever sent may
// arrive again, weeks later. The bills are kept here, and share nothing with the ledger.
import random
import time
import ./helpers { new_year }
import ./ledger { Ledger, Ticket }
import ./messages { Message, Parcel }
import ./mirror { Action, Mirror, Placement, Settings }
import ./units { Amount, FileId, MirrorId }

const allowances: [Amount; 3] = [300, 2000, 5000]
const reset_days: [Int; 3] = [3, 12, 28]
const sizes: [Amount; 2] = [10, 25]

data Letter { from: Int, to: Int, message: Message }

data Flow {
  from: Int,
  ticket: Ticket,
  size: Amount,
  sent: Amount = 0,
  copy_to: (Int, Parcel)? = none,
}

type Fleet {
  rng: random.Rng,
  mirrors: List<Mirror>,
  copies: Int,
  wanted: [Amount; 3] = allowances,
  has_changes: Bool = false,
  now: Moment = new_year,
  fresh: List<Letter> = [],
  stale: List<Letter> = [],
  flows: List<Flow> = [],
  bills: Map<(Int, Int), Int> = Map(),
  disks: Map<(Int, Int), Set<Int>> = Map(),  // which bytes of each file have reached each mirror
  moves: Int = 0,
  resumed: Int = 0,
}

// Each file starts on the first `copies` mirrors.
fn new_fleet(seed: Int, copies: Int) -> Fleet {
  first = List.filled_by(copies, id => MirrorId(id))
  var placements = Map<FileId, Placement>()
  for file, _ in sizes {
    if copies > 1 {
      placements[FileId(file)] = Placement { mirrors: Set.of(first), appears: new_year }
    }
  }

  var mirrors = List<Mirror>()
  for id in 0..3 {
    peers = [MirrorId((id + 1) % 3), MirrorId((id + 2) % 3)]
    settings = Settings {
      id: MirrorId(id),
      peers: copy peers,
      copy_speed: 1,
      starts_on_several: Frozen.of(placements),
    }

    mirrors.push(Mirror.new(settings, Ledger.new(allowances[id], reset_days[id], 0, new_year)))
  }

  var fleet = Fleet { rng: random.new(seed), mirrors, copies }
  for file, size in sizes {
    for id in 0..copies {
      fleet.mirrors[id].publish(FileId(file), size, new_year)
      fleet.write(id, file, 0, size)
    }
  }

  fleet
}

fn Fleet.write(edit self, id: Int, file: Int, offset: Int, bytes: Int) {
  for byte in offset..offset + bytes { @disks.get_or_insert((id, file), Set()).add(byte) }
}

// Names the mirror's bill for the present billing month.
fn Fleet.bill(self, id: Int) -> (Int, Int) {
  today = time.date(@now)
  (id, today.year * 12 + today.month - if today.day < reset_days[id] { 1 } else { 0 })
}

fn Fleet.act(edit self, from: Int, actions: [Action]) {
  for action in actions {
    match action {
      :send(to, message) => @fresh.push(Letter { from, to: Int(to), message })
      :start_copy(shipment) => {
        size = sizes[Int(shipment.parcel.file)] - shipment.parcel.offset
        expect shipment.deal.relief > size
        if shipment.parcel.offset > 0 { @resumed += 1 }
        copy_to = (Int(shipment.to), shipment.parcel)
        @flows.push(Flow { from, ticket: shipment.ticket, size, copy_to })
      }
      :let_go(file, _) => {
        @disks[(from, Int(file))] = Set()
        @moves += 1
      }
    }
  }
}

fn Fleet.deliver(edit self, letter: Letter) {
  if letter.message is :delivery(parcel, received) {
    @write(letter.to, Int(parcel.file), parcel.offset, received)
  }

  actions = @mirrors[letter.to].receive(MirrorId(letter.from), letter.message, @now)
  @act(letter.to, actions)
}

fn Fleet.send_bytes(edit self, at: Int, bytes: Int) {
  @flows[at].sent += bytes
  bill = @bill(@flows[at].from)
  @bills.get_or_insert(bill, 0) += bytes
}

// Takes a flow off the wire, and gives a copy's receiver whatever got through.
fn Fleet.close(edit self, at: Int) -> Flow {
  flow = @flows.remove(at)
  if flow.copy_to is some((to, parcel)) {
    @fresh.push(Letter { from: flow.from, to, message: :delivery(parcel, flow.sent) })
  }

  flow
}

fn Fleet.crowd(edit self, id: Int) {
  file = @rng.below(sizes.size)
  for _ in 0..@rng.below(12) {
    if @mirrors[id].request(FileId(file), @now) is :promised(ticket) {
      @flows.push(Flow { from: id, ticket, size: sizes[file] })
    }
  }
}

fn Fleet.move_a_flow(edit self) {
  at = @rng.below(@flows.size)
  left = @flows[at].size - @flows[at].sent
  @send_bytes(at, if @rng.chance(0.8) { left } else { @rng.between(0, left) })
  if @rng.chance(0.2) { return }
  flow = @close(at)
  @mirrors[flow.from].end_transfer(flow.ticket, flow.sent, @now)
}

fn Fleet.crash(edit self, id: Int) {
  while @flows.find_where(flow => flow.from == id) is some(at) { _ = @close(at) }
  went_down = @now
  if @rng.chance(0.2) { @now += 1h * @rng.below(150) }
  @mirrors[id].restart(went_down, @now)
}

fn Fleet.step(edit self) {
  id = @rng.below(3)
  match @rng.below(200) {
    0..=19 => @crowd(id)
    20..=39 => @act(id, @mirrors[id].tick(@now))
    40..=109 => if not @fresh.is_empty() {
      letter = @fresh.remove(@rng.below(@fresh.size))
      if @rng.chance(0.9) { @deliver(letter) }
      @stale.push(letter)
    }
    110..=129 => if @rng.choice(@stale) is some(letter) { @deliver(letter) }
    130..=184 => if not @flows.is_empty() { @move_a_flow() }
    185..=186 => @crash(id)
    187..=197 => @now += 1m * @rng.below(10)
    else => @now += 1h * @rng.below(150)
  }
}

// The mirror's present bill, once its open transfers have finished.
fn Fleet.owed(self, id: Int) -> Int {
  unsent = @flows.sum(flow => if flow.from == id { flow.size - flow.sent } else { 0 })
  (@bills.get(@bill(id)) else 0) + unsent
}

fn Fleet.change_an_allowance(edit self) {
  id = @rng.below(3)
  @wanted[id] = if @rng.chance(0.5) { @rng.below(2 * @owed(id) + 1) } else { allowances[id] }
  @mirrors[id].change_allowance(@wanted[id])
}

fn Fleet.run(edit self) {
  for _ in 0..2000 {
    if @has_changes and @rng.chance(0.02) { @change_an_allowance() }

    // Only a cut can leave a mirror owing more than its donor wants, and then it takes on no more.
    limits = List.filled_by(3, id => max(@wanted[id], @owed(id)))
    @step()
    for file, size in sizes {
      expect @mirrors.count(mirror => mirror.shelf.files.has(FileId(file))) >= @copies
      for id, mirror in @mirrors {
        if mirror.shelf.files.has(FileId(file)) { expect @disks[(id, file)].size == size }
      }
    }

    for id, limit in limits { expect @owed(id) <= limit }
  }
}

test "no file is lost and no bill passes its allowance, whatever the network does" (seed: u32) {
  var fleet = new_fleet(seed, 1)
  fleet.run()
}

test "a file on two mirrors is never on fewer, whatever the network does" (seed: u32) {
  var fleet = new_fleet(seed, 2)
  fleet.run()
}

test "no file is lost and no bill grows past what its donor wants, as that changes" (seed: u32) {
  var fleet = new_fleet(seed, each(1, 2))
  fleet.has_changes = true
  fleet.run()
}

test "files do move in those runs, and more than once" {
  copies = each(1, 2)
  var moves = 0, resumed = 0
  for seed in 0..20 {
    var fleet = new_fleet(seed, copies)
    fleet.run()
    moves += fleet.moves
    resumed += fleet.resumed
  }

  expect moves > 20 * sizes.size and resumed >= 5
}
