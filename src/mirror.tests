import ./helpers { at, new_year }

const iso = FileId(0)
const ann = MirrorId(0)
const bob = MirrorId(1)

// A mirror whose allowance resets on January 21.
fn new_mirror(id: MirrorId, allowance: Amount, peers: [MirrorId]) -> Mirror {
  Mirror.new(Settings { id, peers: copy peers }, Ledger.new(allowance, 21, 0, new_year))
}

// Ann, with a release of 10 bytes.
fn publisher(allowance: Amount, peers: [MirrorId]) -> Mirror {
  var mirror = new_mirror(ann, allowance, peers)
  mirror.publish(iso, 10, new_year)
  mirror
}

// Asks for the file many times at once, and returns how many downloads were promised.
fn Mirror.crowd(edit self, requests: Int, now: Moment) -> Int {
  var promised = 0
  for _ in 0..requests {
    if @request(iso, now) is :promised(_) { promised += 1 }
  }

  promised
}

test "a crowd can't overdraw the allowance before any download has finished" {
  var mirror = publisher(100, [])
  expect mirror.crowd(50, new_year) == 10
  expect mirror.request(iso, new_year) == :exhausted
  expect mirror.request(FileId(1), new_year) == :not_here
}

test "downloads stop short of the bytes that would send the file away" {
  var mirror = publisher(100, [bob])
  expect mirror.crowd(50, new_year) == 9
  expect mirror.request(iso, new_year) == :reserved
}

test "an old file that turns busy is reserved for at once" {
  var mirror = new_mirror(ann, 100, [bob])
  mirror.adopt(iso, 10, new_year)
  expect mirror.crowd(50, new_year) == 9
}

test "a restart doesn't bring back promised bytes, but the next month does" {
  var mirror = publisher(100, [])
  expect mirror.crowd(6, new_year) == 6
  mirror.restart(new_year + 1h)
  expect mirror.crowd(50, new_year + 1h) == 4
  mirror.restart(new_year + 2h)
  expect mirror.crowd(50, at("2027-01-21T00:00")) == 10
}

test "a download that ends after the reset is charged to the new month" {
  var mirror = publisher(100, [])
  :promised(ticket) = mirror.request(iso, at("2027-01-20T23:59")) else panic("it fits")
  mirror.end_transfer(ticket, 10, at("2027-01-21T00:01"))
  expect mirror.crowd(50, at("2027-01-21T00:02")) == 9
}
