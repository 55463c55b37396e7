// What mirrors say to each other. Any message may be lost, repeated, late or out of order.
//
// A handover is an offer, an acceptance, a copy, and last a confirmation that the copy is stored.
import ./shelf { Title }
import ./trade { Load, Outlook }
import ./units { Amount, FileId, MirrorId, Speed }

pub type Message =
  | report(Report)
  | offer(Offer)
  | accept(FileId, Usage)
  | decline(FileId, Usage)
  | expecting(FileId, Usage)            // declines a file that's coming from another holder
  | delivery(Parcel, received: Amount)  // a copy has ended, whole or not
  | ask(FileId, origin: MirrorId)       // for a confirmation that hasn't come
  | stored(FileId, Title)

// `parts` has the bytes that the mirror has kept of each file whose copy broke. `origins` says
// whose copy it holds, of each file that started on several mirrors, but not on all.
pub data Usage {
  outlook: Outlook,
  parts: Map<FileId, Amount> = Map(),
  origins: Frozen<Map<FileId, MirrorId>> = Frozen.of(Map()),
  made: Moment,
}

// The titles confirm every file that was handed to the mirror, so a lost `stored` is made up for in
// time. A first mirror's own title outranks none, and is left out. All its peers share one list.
pub data Report { usage: Usage, titles: Frozen<Map<FileId, Title>> = Frozen.of(Map()) }

pub data Offer {
  file: FileId,
  origin: MirrorId,
  load: Load,
  copy_speed: Speed,
  outlook: Outlook,
  shut_out_until: Moment? = none,  // if the sender's reserve is making it refuse the file
}

// A file on its way, with the origin and generation of the title that it will give its receiver.
// The copy begins at `offset`, since the receiver has the bytes before it.
pub data Parcel { file: FileId, load: Load, origin: MirrorId, generation: Int, offset: Amount = 0 }

// The title under which the message says that a mirror has a complete copy of the file.
pub spec fn confirmed(message: Message, file: FileId) -> Title? {
  match message {
    :stored(about, title) if about == file => title
    :report(report) => report.titles.get(file)
    else => none
  }
}

// What the message says about its sender's allowance.
pub spec fn usage_in(message: Message) -> Usage? {
  match message {
    :report(report) => report.usage
    :accept(_, usage) | :decline(_, usage) | :expecting(_, usage) => usage
    else => none
  }
}
