// The steps of a survey, in the order that they have to be taken.
import tasks
import ./export { Record }
import ./families { Family }
import ./moves { Moved }
import ./naming { Naming }
import ./records
import ./timing { Span, Window }
import ./trace { Keep }
import ./tree { Listing, Tree }

pub data Survey {
  listing: Listing,
  verdicts: List<records.Verdict>,  // one for each record
  keeps: List<Keep?>,               // one for each file
  families: List<Family>,           // the files that aren't kept
}

pub fn run(
  uploads: Tree,
  exported: [Record],
  naming: Naming,
  window: Window,
  settle: Span,
) -> Survey {
  claim if succeeds { result.verdicts.size == exported.size }
  claim if succeeds {
    every family in result.families { families.is_fair(family, window.started) }
  }

  claim before Tree.follow(_, _) { Tree.walk returned _ }

  listing = uploads.walk()
  walked = Map.of(listing.files, file => (file.path, file.details))
  links = uploads.link_targets(listing)
  if exported.any(record => records.needs_second_look(record, walked)) {
    wait_until(window.finished + settle)
  }

  verdicts = records.judge_all(exported, walked, uploads, window)
  traced = trace.trace(listing, links, exported, verdicts, naming)
  strays = traced.strays.map(group => families.look_again(listing.files, group, uploads))
  moved = moved_folders(listing, traced.keeps, uploads, window)
  judged = strays.map(members => families.judge(members, moved, window))
  Survey { listing, verdicts, keeps: traced.keeps, families: judged }
}

fn moved_folders(listing: Listing, keeps: [Keep?], uploads: Tree, window: Window) -> Moved {
  var strays = List<Str>(), vouched = List<Str>()
  for index, file in listing.files {
    if keeps[index] is none { strays.push(file.path) }
    if keeps[index] is some(:recorded(..)) and not window.is_recent(file.details) {
      vouched.push(file.path)
    }
  }

  moves.find(strays, vouched, uploads, window)
}

// The export's last record may have been written before its file, which needs time to arrive.
fn wait_until(settled: Moment) {
  left = settled - Clock.now()
  if left <= 0s { return }

  Log.line("upload-survey: waiting {left.round_up(1s)} to look again for missing files")
  if tasks.sleep(left) is not :woke { panic("nothing cancels the survey") }
}
