// Gives each record of the export its verdict.
import system
import ./export { Record }
import ./timing { Window }
import ./tree { Details, Tree, Unreadable }

pub type Verdict =
  | present(Details)
  | appeared(Details)   // The file arrived after the walk had passed its place.
  | missing             // It was already gone when the export began.
  | missing_or_deleted  // It may have been deleted since then, along with its record.
  | not_a_file
  | unreadable(system.FsError)
  | outside
  | blank

pub fn Verdict.file(self) -> Details? {
  if self is :present(details) | :appeared(details) { details } else { none }
}

// The files that the walk found, by path.
pub type Walked = Map<Text, Details>

pub fn needs_second_look(record: Record, walked: Walked) -> Bool {
  record.location is :inside(path) and not walked.has(path)
}

// The verdict is this record's own. It comes from the walk, or else from a second look at its path.
pub spec fn is_founded(verdict: Verdict, record: Record, walked: Walked) -> Bool {
  match record.location {
    :outside => verdict is :outside
    :blank => verdict is :blank
    :inside(path) => if walked.get(path) is some(details) {
      verdict == :present(details)
    } else {
      any Tree.follow(_, followed) returned sight { followed == path and reports(verdict, sight) }
    }
  }
}

spec fn reports(verdict: Verdict, sight: tree.Sight) -> Bool {
  match sight {
    :file(details) => verdict == :present(details) or verdict == :appeared(details)
    :folder(_) | :other => verdict is :not_a_file
    :absent => verdict is :missing | :missing_or_deleted
    :unreadable(error) => verdict == :unreadable(error)
  }
}

// Returns a verdict for each record, in the same order. `faults` gets each failure of the disk that
// no verdict shows.
pub fn judge_all(
  records: [Record],
  walked: Walked,
  uploads: Tree,
  window: Window,
  edit faults: List<Unreadable>,
) -> List<Verdict> {
  claim result.size == records.size
  claim every at in 0..records.size { is_founded(result[at], records[at], walked) }

  var verdicts = List<Verdict>()
  for record in records {
    verdicts.push(judge(record, walked, uploads, window, edit faults))
  }

  verdicts
}

fn judge(
  record: Record,
  walked: Walked,
  uploads: Tree,
  window: Window,
  edit faults: List<Unreadable>,
) -> Verdict {
  // A file is only called missing if neither the walk nor a second look found it.
  claim if result is :missing | :missing_or_deleted {
    record.location is :inside(path)
      and not walked.has(path)
      and Tree.follow(_, path) returned :absent
  }

  claim if Tree.follow returned :absent { result is :missing | :missing_or_deleted }
  claim is_founded(result, record, walked)

  path = match record.location {
    :inside(inside) => inside
    :outside => return :outside
    :blank => return :blank
  }

  if walked.get(path) is some(details) { return :present(details) }
  match uploads.follow(path) {
    // An old file that the walk didn't list is one that a link leads to.
    :file(details) => if window.is_recent(details) { :appeared(details) } else { :present(details) }
    :folder(_) | :other => :not_a_file
    :unreadable(error) => :unreadable(error)
    :absent => if was_gone_already(path, uploads, window, edit faults) {
      :missing
    } else {
      :missing_or_deleted
    }
  }
}

// Removing a name changes its folder. So if the nearest thing that's left on the way to the path is
// older than the export, nothing there has been removed since, unless a folder above it was swapped
// for another. A link's age says nothing of that.
fn was_gone_already(
  path: Str,
  uploads: Tree,
  window: Window,
  edit faults: List<Unreadable>,
) -> Bool {
  // Each look comes before its folder's, so a removal between the two shows in the folder's times.
  var left = List<Details>()
  for step in [path] + tree.folders_above(path) {
    match uploads.look(step) {
      :folder(details) | :file(details) => left.push(details)
      :absent => if not left.is_empty() { return false }
      :other | :unreadable(:link) => return false
      :unreadable(error) => {
        if tree.is_fault(error) { faults.push(Unreadable { path: step, error }) }
        return false
      }
    }
  }

  nearest = left.first() else return false
  for above in 1..left.size {
    if window.may_have_moved(left[above - 1], left[above]) { return false }
  }

  not window.is_recent(nearest)
}
