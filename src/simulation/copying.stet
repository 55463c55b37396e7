// Carries a copy from one mirror to another, and tells the log what it sees.
part of simulation

fn World.start_copy(edit self, from: MirrorId, shipment: Shipment) {
  parcel = shipment.parcel
  size = @scenario.files[Int(parcel.file)].size.bytes - parcel.offset
  speed = @scenario.network.copy_speed.bytes
  flow = Flow { purpose: :copy_to_peer, size, began: @now, speed }
  row = @copies.note_start(parcel.file, parcel.origin, from, shipment.to, shipment.deal, @now)
  @open_transfer(from, shipment.ticket, Transfer { flow, cargo: :parcel(parcel, shipment.to, row) })
  if not @is_up(shipment.to) { return @stop_transfer(from, shipment.ticket, :receiver_down) }
  stops = @now + @links.copy_lasts(flow.ends() - @now)
  @agenda.add(stops, :transfer_stops(from, shipment.ticket))
}

// Gives the receiver what got through. One that has just crashed has written those bytes too.
fn World.deliver_copy(edit self, from: MirrorId, to: MirrorId, parcel: Parcel, sent: Amount) {
  if not @is_up(to) { @servers[Int(to)].mirror.keep_part(parcel, sent) }
  @deliver(from, to, :delivery(parcel, sent))
}

fn World.complete_copy(
  edit self,
  from: MirrorId,
  to: MirrorId,
  parcel: Parcel,
  sent: Amount,
  row: Row,
) {
  receiver_had_file = @servers[Int(to)].mirror.shelf.files.has(parcel.file)
  @deliver_copy(from, to, parcel, sent)
  seen = Arrival {
    receiver_had_file,
    receiver_has_copy: @servers[Int(to)].mirror.shelf.has_copy(parcel.file, parcel.origin),
    sender_has_copy: @servers[Int(from)].mirror.shelf.has_copy(parcel.file, parcel.origin),
  }

  @copies.note_arrival(row, seen, @now)
}
