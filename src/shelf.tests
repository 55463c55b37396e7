import ./helpers { new_year, steady_demand }

const iso = FileId(0)
const month_end = new_year + 24h * 20

fn title(generation: Int, holder: Int) -> Title {
  Title { origin: MirrorId(0), generation, holder: MirrorId(holder) }
}

fn shelf_with(title: Title, demand: Demand = Demand.new(new_year)) -> Shelf {
  var shelf = Shelf {}
  shelf.store(iso, title, Load { size: 10, demand }, new_year, month_end)
  shelf
}

test "a file is given up only to a higher title" {
  var shelf = shelf_with(title(2, 1))
  expect not shelf.yield_to(iso, title(1, 5)) and not shelf.yield_to(iso, title(2, 1))
  expect shelf.files.has(iso)
  expect shelf.yield_to(iso, title(3, 0)) and not shelf.files.has(iso)
}

test "a title to another holder's copy neither takes a file away nor replaces its title" {
  var shelf = shelf_with(title(2, 1))
  other = Title { ..title(9, 5), origin: MirrorId(1) }
  expect not shelf.yield_to(iso, other)
  shelf.store(iso, other, shelf.files[iso].load, new_year, month_end)
  expect shelf.files[iso].title == title(2, 1)
}

test "of two mirrors with the same generation, just one yields" {
  var first = shelf_with(title(2, 1)), second = shelf_with(title(2, 2))
  expect first.yield_to(iso, title(2, 2)) != second.yield_to(iso, title(2, 1))
}

test "a file that has come back ignores the confirmation from when it left" {
  var shelf = shelf_with(title(0, 0))
  shelf.store(
    iso,
    title(2, 0),
    Load { size: 10, demand: Demand.new(new_year) },
    new_year,
    month_end,
  )
  expect not shelf.yield_to(iso, title(1, 1))
}

test "a busy file is reserved for until its month is nearly over" {
  var shelf = shelf_with(title(0, 0), steady_demand(5))
  shelf.review(new_year, month_end)
  expect shelf.reserve(100) == 10
  shelf.review(new_year, new_year + 1h)
  expect shelf.reserve(100) == 0
}

test "nothing is reserved for a file that is too large to send anyway" {
  var shelf = shelf_with(title(0, 0), steady_demand(5))
  shelf.review(new_year, month_end)
  expect shelf.reserve(10) == 10 and shelf.reserve(9) == 0
}

test "a release is reserved for on its first day, even if nobody has asked for it" {
  var shelf = shelf_with(title(0, 0))
  shelf.watch_release(iso, new_year, month_end)
  shelf.review(new_year + 23h, month_end)
  expect shelf.reserve(100) == 10
  shelf.review(new_year + 24h, month_end)
  expect shelf.reserve(100) == 0
}

type Step =
  | store(file: Small)
  | yield_file(file: Small)
  | note_one(file: Small, peer: Small, bytes: Small, is_growing: Bool)
  | note_all(peer: Small, parts: List<(Small, Small)>, age: Small)

type Small = Int where 0 <= it <= 2

test "a peer's parts are noted as if every file were gone through" (steps: List<Step>) {
  var shelf = Shelf {}
  for index, step in steps {
    now = new_year + 1m * index
    match step {
      :store(file) => {
        load = Load { size: 10, demand: Demand.new(now) }
        shelf.store(FileId(file), title(1, 1), load, now, month_end)
      }
      :yield_file(file) => _ = shelf.yield_to(FileId(file), title(2, 2))
      :note_one(file, peer, bytes, is_growing) => if shelf.files.has(FileId(file)) {
        shelf.note_part(FileId(file), MirrorId(peer), Part { bytes, as_of: now, is_growing })
      }
      :note_all(peer, pairs, age) => {
        parts: Map<FileId, Amount> = Map.of(pairs, ((file, bytes)) => (FileId(file), bytes))
        as_of = now - 1m * age
        var plain = copy shelf.files
        for file, edit held in plain {
          held.note_part(MirrorId(peer), Part { bytes: parts.get(file) else 0, as_of })
        }

        shelf.note_parts(MirrorId(peer), parts, as_of)
        expect shelf.files.all((file, held) => held.peer_parts == plain[file].peer_parts)
      }
    }
  }
}
