// Judges the files that nothing refers to. An original and its thumbnails stand or fall together.
import ./moved_folders { MovedFolders }
import ./timing { Window }
import ./tree { Details, File, Sight, Tree }

// A file as the walk found it, and what was at its path at the end of the survey.
pub data Member { file: File, last_look: Sight }

// Why a file can't be called an orphan.
pub type Doubt = changed | vanished | maybe_moved | unreadable

pub type Verdict = abandoned | too_recent | undecided

// `doubts` has an entry for each member. The members' `cluster` may have kept files in it too.
pub data Family { verdict: Verdict, members: List<Member>, doubts: List<Doubt?>, cluster: Size }

// The walk may have taken hours, so each file is looked at once more.
pub fn look_again(files: [File], group: [Size], uploads: Tree) -> List<Member> {
  claim result.size == group.size
  claim every at in 0..group.size { result[at].file == files[group[at]] }
  claim every member in result { was_looked_at(member) }

  group.map(index => Member { file: files[index], last_look: uploads.look(files[index].path) })
}

// After a fault elsewhere in the survey, no family is called abandoned.
pub fn judge(
  take members: List<Member>,
  cluster: Size,
  moved: MovedFolders,
  had_fault: Bool,
  window: Window,
) -> Family {
  claim result.members == old members and result.cluster == cluster
  claim (result.verdict is :abandoned)
    == (not had_fault and every member in result.members {
      is_untouched_since(member, window.cutoff()) and not moved.covers(member.file.path)
    })

  claim is_fair(result, window.started)

  doubts = members.map(member => doubt_about(member, moved.covers(member.file.path), window))
  verdict: Verdict = if doubts.all(doubt => doubt is none) {
    if had_fault { :undecided } else { :abandoned }
  } else if doubts.has(:unreadable) {
    :undecided
  } else {
    :too_recent
  }

  Family { verdict, members, doubts, cluster }
}

fn doubt_about(member: Member, may_have_moved: Bool, window: Window) -> Doubt? {
  claim (result is none) == (is_untouched_since(member, window.cutoff()) and not may_have_moved)

  first = member.file.details
  match member.last_look {
    :file(last) if last != first or window.is_recent(last) => :changed
    :file(_) => if may_have_moved { :maybe_moved } else { none }
    :folder(_) | :other => :changed
    :absent => :vanished
    :unreadable(_) => :unreadable
  }
}

// The last look is one that was really taken, at the member's own path.
pub spec fn was_looked_at(member: Member) -> Bool {
  any Tree.look(_, path) returned sight { path == member.file.path and sight == member.last_look }
}

// Nothing that was created or changed at `started` or later is called an orphan.
pub spec fn is_fair(family: Family, started: Moment) -> Bool {
  if family.verdict is :abandoned {
    every member in family.members { is_untouched_since(member, started) }
  } else {
    true
  }
}

// Both looks found the same file, with both of its times before `moment`.
spec fn is_untouched_since(member: Member, moment: Moment) -> Bool {
  member.last_look is :file(last)
    and last == member.file.details
    and last.modified < moment
    and last.changed < moment
}
