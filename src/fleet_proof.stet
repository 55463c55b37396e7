// Why no file is ever lost, given the claims on one mirror.
//
// Call a title *backed* if some mirror has its file under that title or a higher one. A mirror
// confirms only its own titles, so each confirmation is backed when it's sent. The lemma here shows
// that what is backed stays backed. So a confirmation is still backed whenever it arrives, however
// late or often, and so is the title of each file's first mirror.
import ./messages { Message }
import ./mirror
import ./shelf { Shelf, Title, backs }
import ./units { FileId }

// The mirror at `changed` receives a message, which leaves it with the shelf `after`. Everything
// else that a mirror does keeps all of its files, and so meets the same condition.
pub proof fn a_backed_title_stays_backed(
  shelves: [Shelf],
  changed: Int,
  after: Shelf,
  message: Message,
  file: FileId,
  title: Title,
) {
  require 0 <= changed < shelves.size
  require mirror.keeps_until_confirmed(shelves[changed], after, message)
  require if messages.confirmed(message, file) is some(confirmed) {
    any id in 0..shelves.size { backs(shelves[id], file, confirmed) }
  }

  require any id in 0..shelves.size { backs(shelves[id], file, title) }
  claim backs(after, file, title)
    or any id in 0..shelves.size { id != changed and backs(shelves[id], file, title) }
}

// Two mirrors with the same copy never both yield, and never both keep it once they've heard.
pub proof fn one_of_two_titles_wins(a: Title, b: Title) {
  require a != b and a.origin == b.origin

  claim a.outranks(b) != b.outranks(a)
}
