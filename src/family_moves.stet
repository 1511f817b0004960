// Moves families between the tree and the holding folder, each whole or not at all.
import system
import ./file_moves { Direction, Mover, Obstacle }
import ./restore_plan { HeldFamily }
import ./tree { Details, File, Identity }

pub type Verdict = set_aside | restored | held | stopped(Obstacle)

pub data Move { verdict: Verdict, files: List<File> }

// `has_gaps` says that work was left undone which no family's verdict shows. Standard error has it.
pub data Moves { direction: Direction, families: List<Move> = [], has_gaps: Bool = false }

// A family that has changed is safe in the tree, but not in the holding folder, which the user
// deletes next.
pub fn Moves.is_incomplete(self) -> Bool {
  @has_gaps or @families.any(move => {
    move.verdict is :stopped(obstacle) and (@direction is :inward or obstacle is not :changed)
  })
}

pub fn Moves.moved_files(self) -> List<File> {
  @families.filter(move => move.verdict is :set_aside | :restored).flat_map(move => move.files)
}

// The change time that this run's own rename gave each file, and so its hard links too.
type Renamed = Map<Identity, Moment>

pub fn set_aside(edit mover: Mover, abandoned: [List<File>]) -> Moves {
  // Nothing else is taken out of the tree.
  claim before Mover.take_out(_, leaving) {
    any files in abandoned { is_among(leaving, files) }
  }

  var moves = Moves { direction: :outward }, renamed = Renamed()
  for files in abandoned {
    verdict = take_out_family(edit mover, files, edit renamed) catch obstacle {
      Verdict.stopped(obstacle)
    }

    moves.families.push(Move { verdict, files })
  }

  finish(mover, moves)
}

fn take_out_family(edit mover: Mover, files: [File], edit renamed: Renamed) -> Verdict {
  claim before Mover.take_out(_, leaving) { is_among(leaving, files) }

  // A family is only called set aside once each member has left, and none has been put back.
  claim if succeeds {
    every file in files {
      any Mover.take_out(_, left) returned _ { left.path == file.path }
    }
  }

  claim if succeeds { Mover.put_in never called }

  mover.prepare(files.map(file => as_expected(file, renamed)), :outward)
  for at, file in files {
    renamed[file.details.identity] = mover.take_out(as_expected(file, renamed)) catch obstacle {
      fail undo(edit mover, files[..at], :outward, obstacle)
    }
  }

  :set_aside
}

// The change time is left out, since the move of a hard link sets it.
spec fn is_among(leaving: File, files: [File]) -> Bool {
  any file in files {
    file.path == leaving.path
      and file.details == Details { ..leaving.details, changed: file.details.changed }
  }
}

fn as_expected(file: File, renamed: Renamed) -> File {
  changed = renamed.get(file.details.identity) else file.details.changed
  File { path: file.path, details: Details { ..file.details, changed } }
}

pub fn restore(edit mover: Mover, families: [HeldFamily], has_gaps: Bool) -> Moves {
  // The user deletes the holding folder if a restore is complete, so by then each wanted file has
  // to have left it.
  claim if not result.is_incomplete() {
    every family in families {
      not family.is_wanted or every file in family.files { Mover.put_in(_, file.path) returned _ }
    }
  }

  var moves = Moves { direction: :inward, has_gaps }
  for family in families {
    verdict = put_in_family(edit mover, family) catch obstacle { Verdict.stopped(obstacle) }
    moves.families.push(Move { verdict, files: family.files })
  }

  finish(mover, moves)
}

fn put_in_family(edit mover: Mover, family: HeldFamily) -> Verdict {
  claim if succeeds {
    result == if family.is_wanted { :restored } else { :held }
  }

  claim if not family.is_wanted { Mover.put_in never called }

  // A family is only called restored once each member has arrived, and none has been taken back.
  claim if succeeds and family.is_wanted {
    Mover.take_back never called
      and every file in family.files { Mover.put_in(_, file.path) returned _ }
  }

  if not family.is_wanted { return :held }
  if family.gap is some(error) { fail Obstacle.failed(error) }

  mover.prepare(family.files, :inward)
  for at, file in family.files {
    {
      mover.check_unchanged(file, :inward)
      mover.put_in(file.path)
    } catch obstacle {
      fail undo(edit mover, family.files[..at], :inward, obstacle)
    }
  }

  :restored
}

// Moves back the members that had gone when their family met an obstacle. Returns that obstacle, or
// a failure if one of them can't go back.
fn undo(edit mover: Mover, moved: [File], direction: Direction, obstacle: Obstacle) -> Obstacle {
  var reported = obstacle
  for file in moved {
    match direction {
      :outward => mover.put_in(file.path)
      :inward => mover.take_back(file)
    } catch e {
      reported = file_moves.strand(file.path, direction, e)
    }
  }

  reported
}

// Syncs the moves, and puts them in the report's order.
fn finish(mover: Mover, take moves: Moves) -> Moves {
  claim if (old moves).is_incomplete() { result.is_incomplete() }

  mover.sync(moves.moved_files(), moves.direction) catch e {
    Log.line("upload-survey: the moves may not survive a power cut: {e}")
    moves.has_gaps = true
  }

  for edit move in moves.families { move.files.sort_by(file => system.raw_name_bytes(file.path)) }
  moves.families.sort_by(move => system.raw_name_bytes(move.files[0].path))
  moves
}
