// The steps of a survey, in the order that they have to be taken.
import tasks
import ./evidence { Evidence }
import ./export { Record }
import ./families { Family, Member }
import ./moved_folders { MovedFolders }
import ./naming { Naming }
import ./records
import ./timing { Span, Window }
import ./trace { Keep }
import ./tree { Listing, Tree }

pub data Survey {
  listing: Listing,
  verdicts: List<records.Verdict>,  // one for each record
  keeps: List<Keep?>,               // one for each file
  clusters: List<Size>,             // the number of each file's cluster
  families: List<Family>,           // the files that aren't kept
  unused_rules: List<Int>,          // the lines of the rules by which no file is a thumbnail
}

// `suspect_folders` has any whose move a restore may have hidden, by putting files there.
pub fn run(
  uploads: Tree,
  exported: [Record],
  naming: Naming,
  window: Window,
  settle: Span,
  suspect_folders: Set<Text>,
) -> Survey {
  claim if succeeds { result.verdicts.size == exported.size }

  // No file is called missing if the walk found it, or unless a look after the walk found nothing.
  // For a URL, that goes for both of its paths.
  claim if succeeds {
    every at in 0..exported.size {
      if result.verdicts[at] is :missing | :missing_or_deleted {
        not exported[at].paths().is_empty() and every path in exported[at].paths() {
          (every file in result.listing.files { file.path != path })
            and after Tree.walk(_) returned _ { Tree.follow(_, path) returned :absent }
        }
      }
    }
  }

  claim if succeeds {
    every family in result.families { families.is_fair(family, window.started) }
  }

  claim if succeeds {
    trace.keeps_what_is_recorded(result.keeps, result.listing.files, exported, naming)
  }

  claim if succeeds {
    every family in result.families {
      every member in family.members { is_stray(member.file, result.listing.files, result.keeps) }
    }
  }

  // No file is left out: each that isn't kept is in a family, and is looked at again.
  claim if succeeds { leaves_none_out(result) }
  claim if succeeds { keeps_families_in_clusters(result) }

  claim if succeeds {
    every family in result.families {
      every member in family.members { families.was_looked_at(member) }
    }
  }

  claim if succeeds and any family in result.families { family.verdict is :abandoned } {
    has_only_refusals(result)
  }

  claim before records.judge_all(_, _, _, _, _) { Tree.walk returned _ }

  var listing = uploads.walk()
  walked = Map.of(listing.files, file => (file.path, file.details))
  if exported.any(record => records.needs_second_look(record, walked)) {
    wait_until(window.finished + settle)
  }

  verdicts = records.judge_all(exported, walked, uploads, window, edit listing.unreadable)
  traced = trace.trace(Evidence { listing, exported, verdicts }, naming, uploads)
  listing.unreadable.extend(traced.faults)
  var strays = List<List<Member>>()
  for group in traced.strays {
    invariant every members in strays {
      every member in members { families.was_looked_at(member) }
    }

    strays.push(families.look_again(listing.files, group, uploads))
  }

  lost = lost_paths(exported, verdicts)
  moved = find_moved_folders(listing, traced.keeps, lost, suspect_folders, uploads, window)
  listing.unreadable.extend(moved.unreadable)
  if uploads.check_top(listing) is some(failure) { listing.unreadable.push(failure) }
  had_fault = met_fault(listing, verdicts, strays)
  judged = List.filled_by(strays.size, at => {
    families.judge(strays[at], traced.clusters[traced.strays[at][0]], moved, had_fault, window)
  })

  Survey {
    listing,
    verdicts,
    keeps: traced.keeps,
    clusters: traced.clusters,
    families: judged,
    unused_rules: traced.unused_rules,
  }
}

pub spec fn leaves_none_out(found: Survey) -> Bool {
  found.keeps.size == found.listing.files.size and every at in 0..found.keeps.size {
    found.keeps[at] is not none or any family in found.families {
      found.clusters.get(at) == family.cluster
        and any member in family.members { member.file == found.listing.files[at] }
    }
  }
}

// Each member of a family is one of the files, and has the family's cluster.
pub spec fn keeps_families_in_clusters(found: Survey) -> Bool {
  found.clusters.size == found.listing.files.size and every family in found.families {
    every member in family.members {
      any at in 0..found.clusters.size {
        found.listing.files[at] == member.file and found.clusters[at] == family.cluster
      }
    }
  }
}

spec fn is_stray(file: tree.File, files: [tree.File], keeps: [Keep?]) -> Bool {
  keeps.size == files.size and any at in 0..files.size { files[at] == file and keeps[at] is none }
}

// Whatever the survey couldn't read was denied to it or invalid, so the disk itself didn't fail.
pub spec fn has_only_refusals(found: Survey) -> Bool {
  (every failure in found.listing.unreadable { failure.error is :denied | :invalid })
    and (every verdict in found.verdicts {
      if verdict is :unreadable(error) { error is :denied | :invalid }
    })
    and (every family in found.families {
      every member in family.members {
        if member.last_look is :unreadable(error) { error is :denied | :invalid }
      }
    })
}

// What a failing disk hid could be a link, or a record's way to any file in the tree.
fn met_fault(listing: Listing, verdicts: [records.Verdict], strays: [List<Member>]) -> Bool {
  listing.unreadable.any(failure => tree.is_fault(failure.error))
    or verdicts.any(verdict => verdict is :unreadable(error) and tree.is_fault(error))
    or strays.any(members => members.any(member => member.last_look.is_fault()))
}

// Returns the recorded paths whose files may have gone since the export began.
fn lost_paths(exported: [Record], verdicts: [records.Verdict]) -> List<Text> {
  var lost = List<Text>()
  for index, verdict in verdicts {
    if verdict is :missing_or_deleted { lost.append(exported[index].paths()) }
  }

  lost
}

fn find_moved_folders(
  listing: Listing,
  keeps: [Keep?],
  lost: [Text],
  suspect_folders: Set<Text>,
  uploads: Tree,
  window: Window,
) -> MovedFolders {
  // A new file would be in its folder whether or not that was moved, so it shows nothing.
  claim before moved_folders.find(_, _, vouched, _, _, _, _) {
    every path in vouched {
      any file in listing.files {
        file.path == path and max(file.details.modified, file.details.changed) < window.started
      }
    }
  }

  var strays = List<Str>(), lookalikes = List<Str>(), vouched = List<Str>()
  for index, file in listing.files {
    if keeps[index] is none { strays.push(file.path) }
    if keeps[index] is some(:lookalike(_, :exact_names)) { lookalikes.push(file.path) }

    // A hard link leads to its file wherever the folder goes, so only a record's own path counts.
    if keeps[index] is some(:recorded(_, _, is_by_path))
        and is_by_path
        and not window.is_recent(file.details) {
      vouched.push(file.path)
    }
  }

  moved_folders.find(strays, lookalikes, vouched, lost, suspect_folders, uploads, window)
}

// The export's last record may have been written before its file, which needs time to arrive.
fn wait_until(settled: Moment) {
  left = settled - Clock.now()
  if left <= 0s { return }

  Log.line("upload-survey: waiting {left.round_up(1s)} to look again for missing files")
  if tasks.sleep(left) is not :woke { panic("nothing cancels the survey") }
}
