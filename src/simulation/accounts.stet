// The terms in which the simulation's claims account for every byte and every request.
part of simulation

// What has left a mirror by `now`: the bytes on its meter, and those of its open transfers.
spec fn bytes_out(world: World, id: MirrorId, purpose: Purpose, now: Moment) -> Int {
  metered(world.history, id, purpose) + unmetered(world.transfers.entry_list(), id, purpose, now)
}

spec fn unmetered(
  open: [MapEntry<(MirrorId, Ticket), Transfer>],
  id: MirrorId,
  purpose: Purpose,
  now: Moment,
) -> Int {
  open.sum(entry => {
    flow = entry.value.flow
    if entry.key.0 == id and flow.purpose == purpose { meter.sent_by(flow, now) } else { 0 }
  })
}

spec fn metered(history: History, id: MirrorId, purpose: Purpose) -> Int {
  if 0 <= Int(id) < history.meters.size { history.meters[Int(id)].total(purpose) } else { 0 }
}

spec fn requested(history: History, file: FileId) -> Int {
  tally = history.tallies.get(Int(file)) else return 0
  tally.requested
}

spec fn turned_away(history: History, file: FileId) -> Int {
  tally = history.tallies.get(Int(file)) else return 0
  tally.turned_away
}

spec fn cannot_serve(server: Server, file: FileId) -> Bool {
  server.outages != 0
    or not server.mirror.shelf.files.has(file)
    or mirror.has_to_refuse(server.mirror, file)
}

// The requests for a file that have neither an outcome nor an open transfer.
spec fn missing(world: World, file: FileId) -> Int {
  unsettled(world.history, file) - downloading(world.transfers.entry_list(), file)
}

// The requests for a file that have no outcome.
spec fn unsettled(history: History, file: FileId) -> Int {
  tally = history.tallies.get(Int(file)) else return 0
  tally.requested - tally.served - tally.cut_off - tally.turned_away - tally.under_way
}

spec fn downloading(open: [MapEntry<(MirrorId, Ticket), Transfer>], file: FileId) -> Int {
  open.count(entry => entry.value.cargo is :download(wanted) and wanted == file)
}
