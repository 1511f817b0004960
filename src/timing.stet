// When the export ran, and what counts as too recent to judge by it.
import ./tree { Details }

pub type Span = Duration where it >= 0s, "can't be negative"

// File systems round times down, by as much as this on FAT.
const coarsest_tick = 2s

// `margin` allows for clocks that disagree, and for a file that's written before its record is.
pub data Window { started: Moment, finished: Moment, margin: Span }

pub fn Window.cutoff(self) -> Moment {
  claim result == @started - @margin - 2s

  @started - @margin - coarsest_tick
}

// A time in the future counts as recent too.
pub fn Window.is_recent(self, details: Details) -> Bool {
  claim result == (details.modified >= @cutoff() or details.changed >= @cutoff())
  claim if details.modified >= @started or details.changed >= @started { result }

  max(details.modified, details.changed) >= @cutoff()
}

// A move changes both the folder and its new parent, though so does an upload into each.
pub fn Window.may_have_moved(self, folder: Details, parent: Details) -> Bool {
  @is_recent(folder) and @is_recent(parent)
}

test "a file is recent from the margin on, by either of its times" {
  started = Moment.from_seconds(1_000)
  window = Window { started, finished: started + 5s, margin: 1m }
  at = each(started - 62s, started, started + 1_000_000h)
  old_file = Details {
    identity: tree.Identity { device: 1, inode: 1 },
    bytes: 0,
    modified: started - 62s - 1us,
    changed: Moment.epoch(),
  }

  expect not window.is_recent(old_file)
  expect window.is_recent(Details { ..old_file, modified: at })
  expect window.is_recent(Details { ..old_file, changed: at })
}
