// The simulation's future events. Those due at the same time come in the order they were added.

pub type Agenda<T> { entries: Heap<Entry<T>> = Heap(), added: Int = 0 }

type Entry<T> { at: Moment, order: Int, event: T }

pub fn Agenda.new<T>() -> Agenda<T> { Agenda {} }

fn is_sooner<T>(a: Entry<T>, b: Entry<T>) -> Bool { (a.at, a.order) < (b.at, b.order) }

pub fn Agenda.add(edit self, at: Moment, take event: T) {
  @entries.push(Entry { at, order: @added, event }, is_sooner)
  @added += 1
}

pub fn Agenda.next_before(edit self, end: Moment) -> (Moment, T)? {
  if (try @entries.peek()).at >= end { return none }
  entry = try @entries.pop(is_sooner)
  (entry.at, take entry.event)
}

test "events come by time, then in order, and stop at the end" {
  start = Moment.epoch()
  var agenda = Agenda.new<Int>(), seen = List<Int>()
  for event, delay in [2s, 1s, 9s, 1s, 1s] { agenda.add(start + delay, event) }
  while agenda.next_before(start + 9s) is some((_, event)) { seen.push(event) }
  expect seen == [1, 3, 4, 0]
}
