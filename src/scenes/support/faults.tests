// Fails each of a command's calls to the disk in turn.
import server/scenarios { CommandResult, main_host, run_command, wait }
import ./reports { orphans, verdicts }

// The call that's to fail, counted from the command's first, and whether the command got that far.
pub type Fault { call: Int, was_reached: Bool = false }

pub fn Fault.run(edit self, arguments: Str) -> CommandResult {
  main_host().edit_disk(disk => disk.failing_calls = [@call])
  run = run_command(arguments)
  @was_reached = main_host().edit_disk(disk => replace(edit disk.failing_calls, []).is_empty())
  run
}

// Repeats a scene, which runs one command by `Fault.run`, with a later fault each time. The last
// time, the command ends before the fault, so no call is left out.
pub fn for_each_disk_call(scene: fn(edit Fault)) {
  var fault = Fault { call: 0 }
  loop {
    scene(edit fault)
    if not fault.was_reached { break }
    fault = Fault { call: fault.call + 1 }
  }

  expect fault.call > 20  // The faults reached the walk and what follows it.
}

// Unless the report comes out the same, as it does if only a folder's closing fails, the survey has
// to own up to each fault and call nothing an orphan.
pub fn expect_faults_to_be_reported(arguments: Str) {
  wait(30s)  // Or the first run alone would say that it's waiting.
  healthy = run_command(arguments)
  for_each_disk_call((edit fault) => {
    run = fault.run(arguments)
    if run.exit_code == 2 {
      expect run.stdout == ""
    } else if run != healthy {
      expect run.exit_code == 3 and run.stdout.contains("unreadable")
      expect orphans(run).is_empty()
      (found, truth) = (verdicts(run, "record"), verdicts(healthy, "record"))
      expect found.size == truth.size
      for at, verdict in found {
        is_less_sure = verdict == "missing_or_deleted" and truth[at] == "missing"
        expect verdict == truth[at] or verdict == "unreadable" or is_less_sure
      }
    }
  })
}
