// Why a file is never on fewer mirrors than it started on, given the claims on one mirror.
//
// Call a title *backed* if some mirror has its file under that title or a higher one. A mirror
// confirms only its own titles, so each confirmation is backed when it's sent. The first lemma
// shows that what is backed stays backed. So a confirmation is still backed whenever it arrives,
// however late or often, and so is the title of each of a file's first mirrors. Those have
// different origins, and the second lemma shows that each then has a holder of its own.
import ./messages { Message }
import ./mirror
import ./shelf { Shelf, Title, backs }
import ./units { FileId }

// The mirror at `changed` receives a message, which leaves it with the shelf `after`. Everything
// else that a mirror does keeps all of its files, and so meets the same condition.
pub proof fn a_backed_title_stays_backed(
  shelves: [Shelf],
  changed: Int,
  after: Shelf,
  message: Message,
  file: FileId,
  title: Title,
) {
  require 0 <= changed < shelves.size
  require mirror.keeps_until_confirmed(shelves[changed], after, message)
  require if messages.confirmed(message, file) is some(confirmed) {
    any id in 0..shelves.size { backs(shelves[id], file, confirmed) }
  }

  require any id in 0..shelves.size { backs(shelves[id], file, title) }
  claim backs(after, file, title)
    or any id in 0..shelves.size { id != changed and backs(shelves[id], file, title) }
}

pub proof fn each_origin_has_its_own_holder(shelves: [Shelf], file: FileId, titles: [Title]) {
  require titles.all_distinct(title => title.origin)
  require every title in titles {
    any id in 0..shelves.size { backs(shelves[id], file, title) }
  }

  claim shelves.count(held => held.files.has(file)) >= titles.size

  origins = shelves.filter(held => held.files.has(file)).map(held => origin_on(held, file))
  pigeonhole(titles, title => Int(title.origin), origins)
}

spec fn origin_on(holder: Shelf, file: FileId) -> Int {
  if holder.files.get(file) is some(held) { Int(held.title.origin) } else { -1 }
}

// Two mirrors with the same copy never both yield, and never both keep it once they've heard.
pub proof fn one_of_two_titles_wins(a: Title, b: Title) {
  require a != b and a.origin == b.origin

  claim a.outranks(b) != b.outranks(a)
}
