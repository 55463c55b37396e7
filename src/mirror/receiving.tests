// Answering offers, and taking copies.
import ../helpers { new_year }

// Offers

test "two senders aren't given the same spare bytes, until the first goes quiet" {
  var mirror = new_mirror(bob, 3000, [ann])
  expect mirror.receive(ann, offer_of(iso), new_year) is [:send(_, :accept(_, _))]
  expect mirror.receive(ann, offer_of(iso), new_year) is [:send(_, :accept(_, _))]
  other = offer_of(FileId(1))
  expect mirror.receive(MirrorId(2), other, new_year) is [:send(_, :decline(_, _))]
  _ = mirror.tick(new_year + 20m)
  expect mirror.receive(MirrorId(2), other, new_year + 20m) is [:send(_, :accept(_, _))]
}

test "a file that's coming is counted for as long as its copy takes, and once when it's here" {
  var mirror = new_mirror(bob, 3_000_000, [ann])
  _ = mirror.receive(ann, offer_of_size(7200), new_year)
  _ = mirror.tick(new_year + 2h)
  expect mirror.usage(new_year + 2h).outlook.reserve == 7200
  mirror.take_whole(ann, parcel_of(iso, 7200), new_year + 2h)
  expect mirror.usage(new_year + 2h).outlook.reserve == 7200
}

test "an offer is declined if its copy would take until the sender's reset" {
  size = (reset - new_year).seconds()
  var mirror = new_mirror(bob, 1000 * size, [ann])
  expect mirror.receive(ann, offer_of_size(size), new_year) is [:send(_, :decline(_, _))]

  // With half of it here, the rest takes half as long.
  mirror.keep_part(parcel_of(iso, size), size / 2)
  expect mirror.receive(ann, offer_of_size(size), new_year) is [:send(_, :accept(_, _))]
}

test "a mirror that is offered a file that it has confirms it, and it isn't copied again" {
  var mirror = holder_of(1, 100_000)
  expect mirror.receive(bob, offer_of(iso), new_year)
    is [:send(_, :stored(_, _)), :send(_, :decline(_, _))]
}

// Copies and parts

test "only a complete copy is stored and confirmed" {
  var mirror = new_mirror(bob, 3000, [ann])
  parcel = parcel_of(iso)
  expect mirror.receive(ann, :delivery(parcel, 9), new_year).is_empty()
  expect mirror.receive(ann, :ask(iso, ann), new_year).is_empty()
  expect mirror.request(iso, new_year) == :not_here

  expect mirror.receive(ann, :delivery(parcel, 10), new_year) is [:send(_, :stored(_, _))]
  mirror.restart(new_year, new_year)
  expect mirror.receive(ann, :ask(iso, ann), new_year) is [:send(_, :stored(_, _))]
  expect mirror.reserve() == 10
}

test "a part outlasts a crash, and is neither served nor confirmed until the rest has come" {
  var mirror = new_mirror(bob, 3000, [ann])
  for (offset, received) in [(0, 4), (0, 2), (3, 4), (8, 2)] {  // The last would leave a gap.
    expect mirror.receive(ann, piece(offset, received), new_year).is_empty()
  }

  mirror.restart(new_year, new_year)
  expect mirror.request(iso, new_year) == :not_here
  expect mirror.receive(ann, :ask(iso, ann), new_year).is_empty()
  :report(report) = last_message(mirror.tick(new_year)) else panic("no report")
  expect report.titles.is_empty() and report.usage.parts.get(iso) == 7

  expect mirror.receive(cat, piece(7, 3), new_year) is [:send(_, :stored(_, _))]
  expect mirror.usage(new_year).parts.is_empty()
}

// Several holders

test "a mirror with another holder's copy confirms nothing, and says so" {
  var mirror = holder_of(1, 100_000)
  :offer(offer) = offer_of(iso) else panic("it's an offer")
  parcel = Parcel { ..parcel_of(iso), origin: cat, generation: 9 }
  message = each(
    Message.delivery(parcel, 10),
    Message.ask(iso, cat),
    Message.offer(Offer { ..offer, origin: cat }),
  )
  expect mirror.receive(cat, message, new_year) is [:send(_, :decline(_, _))]
  expect mirror.shelf.files[iso].title == Title { origin: ann, generation: 1, holder: ann }
}

// Whether the mirror accepts a first mirror's offer of its own copy.
fn Mirror.accepts_from(edit self, holder: MirrorId, now: Moment) -> Bool {
  :offer(offer) = offer_of(iso) else panic("it's an offer")
  @receive(holder, :offer(Offer { ..offer, origin: holder }), now) is [:send(_, :accept(_, _))]
}

test "a peer declines a second holder until the first one's copy breaks or is overdue" {
  var mirror = one_of_four(cat, 100_000, [ann, bob])
  expect mirror.accepts_from(ann, new_year) and not mirror.accepts_from(bob, new_year)
  expect mirror.usage(new_year).outlook.reserve == 10

  // The end of an earlier copy of Bob's says nothing about Ann's.
  parcel = Parcel { ..parcel_of(iso), origin: bob }
  _ = mirror.receive(bob, :delivery(parcel, 2), new_year)
  expect not mirror.accepts_from(bob, new_year) and mirror.accepts_from(ann, new_year)

  later = new_year + 20m
  _ = if each(true, false) { mirror.receive(ann, piece(2, 4), later) } else { mirror.tick(later) }
  expect mirror.accepts_from(bob, later)
}

test "a file with one first mirror is accepted from the holder of a surplus copy too" {
  var mirror = new_mirror(cat, 100_000, [ann, bob])
  for sender in [ann, bob] {
    expect mirror.receive(sender, offer_of(iso), new_year) is [:send(_, :accept(_, _))]
  }
}
