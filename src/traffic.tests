import ./helpers { new_year }

fn times_until(take stream: Stream, end: Moment) -> List<Moment> {
  var times = List<Moment>()
  while stream.next() is some(time) and time < end { times.push(time) }
  times
}

test "a steady stream keeps its average pace, in order" {
  times = times_until(steady(random.new(1), new_year, 100.0), new_year + 24h * 100)
  expect times.is_sorted() and 9700 < times.size < 10_300
}

test "half of a rush comes in its first half-life, and all of it in the end" {
  times = times_until(rush(random.new(1), new_year, 10_000, 8h), new_year + 24h * 100)
  expect times.is_sorted() and times.size == 10_000
  expect 4800 < times.count(time => time < new_year + 8h) < 5200
}

test "a rush with no half-life comes all at once" {
  expect times_until(rush(random.new(1), new_year, 3, 0s), new_year + 1us).size == 3
}

test "a file that nobody wants has no requests" {
  per_day = each(0.0, 1e-300)
  expect times_until(steady(random.new(1), new_year, per_day), new_year + 24h * 999).is_empty()
}
