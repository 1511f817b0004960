// Gives each record of the export its verdict.
import system
import ./export { Record }
import ./timing { Window }
import ./tree { Details, Identity, Tree, Unreadable }

// `is_decoded` says that the record's path had no file until it was decoded as a URL.
pub data Found { details: Details, is_decoded: Bool = false }

pub type Verdict =
  | present(Found)
  | appeared(Found)     // The file arrived after the walk had passed its place.
  | missing             // It was already gone when the export began.
  | missing_or_deleted  // It may have been deleted since then, along with its record.
  | not_a_file(folder: Identity?)
  | unreadable(system.FsError)
  | outside
  | blank

pub fn Verdict.file(self) -> Found? {
  if self is :present(found) | :appeared(found) { found } else { none }
}

pub fn Verdict.is_found_as_written(self) -> Bool { @file() is some(found) and not found.is_decoded }

// A URL with two paths gets the verdict that leaves more hope for its file.
table hope(verdict: Verdict) -> Int {
  :present(_) or :appeared(_) => 5
  :unreadable(_)              => 4
  :not_a_file(_)              => 3
  :missing_or_deleted         => 2
  :missing                    => 1
  :outside or :blank          => 0
}

// The files that the walk found, by path.
pub type Walked = Map<Text, Details>

pub fn needs_second_look(record: Record, walked: Walked) -> Bool {
  paths = record.paths()
  not paths.is_empty() and not paths.any(path => walked.has(path))
}

// The verdict is this record's own. It comes from the walk, or else from a second look at its path
// as written or as a URL.
pub spec fn is_founded(verdict: Verdict, record: Record, walked: Walked) -> Bool {
  (record.decoded is some(decoded) and is_founded_at(decoded, true, verdict, walked))
    or match record.location {
      :top | :outside => verdict is :outside
      :blank => verdict is :blank
      :inside(path) => is_founded_at(path, false, verdict, walked)
    }
}

spec fn is_founded_at(path: Str, is_decoded: Bool, verdict: Verdict, walked: Walked) -> Bool {
  if walked.get(path) is some(details) {
    verdict == :present(Found { details, is_decoded })
  } else {
    any Tree.follow(_, followed) returned sight {
      followed == path and reports(verdict, sight, is_decoded)
    }
  }
}

spec fn reports(verdict: Verdict, sight: tree.Sight, is_decoded: Bool) -> Bool {
  match sight {
    :file(details) => verdict is :present(found) | :appeared(found)
      and found == Found { details, is_decoded }
    :folder(_) | :other => verdict is :not_a_file(_)
    :absent => verdict is :missing | :missing_or_deleted
    :unreadable(error) => verdict == :unreadable(error)
  }
}

// Neither the walk nor a second look found anything at any of the record's paths.
pub spec fn is_lost(record: Record, walked: Walked) -> Bool {
  (record.location is :inside(_) or record.decoded is not none)
    and (if record.location is :inside(path) { is_absent(path, walked) } else { true })
    and (if record.decoded is some(path) { is_absent(path, walked) } else { true })
}

spec fn is_absent(path: Str, walked: Walked) -> Bool {
  not walked.has(path) and Tree.follow(_, path) returned :absent
}

// Returns a verdict for each record, in the same order. `faults` gets each failure of the disk that
// no verdict shows.
pub fn judge_all(
  records: [Record],
  walked: Walked,
  uploads: Tree,
  window: Window,
  edit faults: List<Unreadable>,
) -> List<Verdict> {
  claim result.size == records.size
  claim every at in 0..records.size { is_founded(result[at], records[at], walked) }
  claim every at in 0..records.size {
    if result[at] is :missing | :missing_or_deleted { is_lost(records[at], walked) }
  }

  var verdicts = List<Verdict>()
  for record in records {
    verdicts.push(judge(record, walked, uploads, window, edit faults))
  }

  verdicts
}

fn judge(
  record: Record,
  walked: Walked,
  uploads: Tree,
  window: Window,
  edit faults: List<Unreadable>,
) -> Verdict {
  claim is_founded(result, record, walked)
  claim if result is :missing | :missing_or_deleted { is_lost(record, walked) }

  is_url = record.is_url
  as_written: Verdict = match record.location {
    :inside(path) =>
      judge_path(path, is_url, is_decoded: false, walked, uploads, window, edit faults)
    :top | :outside => :outside
    :blank => :blank
  }

  if as_written.file() is not none { return as_written }
  decoded = record.decoded else return as_written
  as_url = judge_path(decoded, is_url, is_decoded: true, walked, uploads, window, edit faults)
  verdict = if hope(as_written) > hope(as_url) { as_written } else { as_url }

  // A loop of links is invalid, and has no file behind it. Any other error has to be reported.
  if record.location is :inside(path)
      and as_written is :unreadable(error)
      and error is not :invalid
      and as_written != verdict {
    faults.push(Unreadable { path, error })
  }

  verdict
}

fn judge_path(
  path: Str,
  is_url: Bool,
  is_decoded: Bool,
  walked: Walked,
  uploads: Tree,
  window: Window,
  edit faults: List<Unreadable>,
) -> Verdict {
  claim is_founded_at(path, is_decoded, result, walked)
  claim if Tree.follow returned :absent { result is :missing | :missing_or_deleted }

  if walked.get(path) is some(details) { return :present(Found { details, is_decoded }) }
  match uploads.follow(path, is_url) {
    :file(details) => {
      // An old file that the walk didn't list is one that a link leads to.
      found = Found { details, is_decoded }
      if window.is_recent(details) { :appeared(found) } else { :present(found) }
    }
    :folder(details) => :not_a_file(details.identity)
    :other => :not_a_file(none)
    :unreadable(error) => :unreadable(error)
    :absent => if was_gone_already(path, is_url, uploads, window, edit faults) {
      :missing
    } else {
      :missing_or_deleted
    }
  }
}

// Removing a name changes its folder. So if the nearest thing that's left on the way to the path is
// older than the export, nothing there has been removed since, unless a folder above it was swapped
// for another. A link's age says nothing of that.
fn was_gone_already(
  path: Str,
  is_url: Bool,
  uploads: Tree,
  window: Window,
  edit faults: List<Unreadable>,
) -> Bool {
  // Each look comes before its folder's, so a removal between the two shows in the folder's times.
  var left = List<Details>()
  for step in [path] + tree.folders_above(path) {
    match uploads.look(step, is_url) {
      :folder(details) | :file(details) => left.push(details)
      :absent => if not left.is_empty() { return false }
      :other | :unreadable(:link) => return false
      :unreadable(error) => {
        if tree.is_fault(error) { faults.push(Unreadable { path: step, error }) }
        return false
      }
    }
  }

  nearest = left.first() else return false
  for above in 1..left.size {
    if window.may_have_moved(left[above - 1], left[above]) { return false }
  }

  not window.is_recent(nearest)
}
