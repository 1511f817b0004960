// upload-survey TREE EXPORT RULES --started TIME --finished TIME
//
// Reads and checks the inputs, runs the survey and any moves, and prints the report.
import cli
import file_details
import io
import system
import ./export
import ./families
import ./family_moves { Moves }
import ./file_moves { Mover }
import ./naming { Naming }
import ./protection { KeepRule }
import ./report
import ./restore_plan
import ./survey { Survey }
import ./timing { Span, Window }
import ./trace
import ./tree { Tree, Unreadable }

type Rows = Int where it >= 0, "can't be negative"

// Compares a live upload tree with a database export, and prints a report as JSON Lines.
data Options {
  tree: cli.File,  // the top folder of the uploads
  export: cli.File,  // CSV with the columns id and path
  rules: cli.File,  // lines such as {dir/}{name}.jpg -> {dir/}{name}_{size:digits}.jpg
  started: Moment,  // when the export began, such as 2027-01-08T03:00:00Z
  finished: Moment,  // when the export ended
  rows: Rows?,  // how many records the export must have
  prefix: List<Text>,  // what records put before a path in the tree, such as a URL
  keep: List<Text>,  // keep the files that match, such as {dir/}.htaccess
  margin: Span = 10m,  // don't judge files that changed this shortly before the export
  settle: Span = 30s,  // look again for missing files no sooner than this after the export
  set_aside: cli.File?,  // move the abandoned families to this folder, which needs --rows
  restore: cli.File?,  // first put back the families in this folder that the export or --keep wants
  all: Bool,  // with --restore, put back every family
}
  where started <= finished, "--started is after --finished",
    set_aside is none or rows is not none, "--set-aside needs --rows",
    set_aside is none or restore is none, "--set-aside and --restore can't be used together",
    not all or restore is not none, "--all needs --restore"

Options is cli.Cli {
  tree as "TREE"
  export as "EXPORT"
  rules as "RULES"
  started as "--started TIME"
  finished as "--finished TIME"
  rows as "--rows N"
  prefix as "--prefix TEXT"
  keep as "--keep PATTERN"
  margin as "--margin DURATION"
  settle as "--settle DURATION"
  set_aside as "--set-aside DIR"
  restore as "--restore DIR"
}

// The survey goes by the times on the command line.
claim before survey.run(_, _, _, window, settle, _) {
  any cli.read<Options>(_, _, _, _, _) returned options {
    window.started == options.started
      and window.finished == options.finished
      and window.margin == options.margin
      and settle == options.settle
  }
}

// The report is of the whole export, with a verdict for each record. Only findings that keep all of
// the promises are reported, or have their orphans set aside.
claim before report.write(exported, found, _, _) {
  any export.parse(_, _) returned parsed { parsed == exported and keeps_promises(found, parsed) }
}

claim before set_aside(_, found) {
  any export.parse(_, _) returned parsed { keeps_promises(found, parsed) }
}

spec fn keeps_promises(found: Survey, exported: [export.Record]) -> Bool {
  any cli.read<Options>(_, _, _, _, _) returned options {
    has_promised_rows(exported, options)
      and found.verdicts.size == exported.size
      and spares_recent(found, options.started)
      and spares_recorded(found, exported)
      and spares_matches(found, options.keep)
      and has_no_orphan_by_keep(found)
  }
}

// The export has the promised number of records, or else at least one.
spec fn has_promised_rows(exported: [export.Record], options: Options) -> Bool {
  if options.rows is some(promised) { exported.size == promised } else { exported.size > 0 }
}

// No file that changed at --started or later is an orphan.
spec fn spares_recent(found: Survey, started: Moment) -> Bool {
  every family in found.families { families.is_fair(family, started) }
}

// No file that's recorded, or may be a recorded file's thumbnail by the rules, is in a family.
spec fn spares_recorded(found: Survey, exported: [export.Record]) -> Bool {
  any Naming.parse(_) returned naming {
    every family in found.families {
      every member in family.members { is_unreferenced(member.file.path, exported, naming) }
    }
  }
}

// No record names the path or any of its possible originals, either as written or as a URL.
spec fn is_unreferenced(path: Str, exported: [export.Record], naming: Naming) -> Bool {
  every record in exported {
    not (record.location is :inside(written) and trace.stands_for(written, path, naming))
      and not (record.decoded is some(decoded) and trace.stands_for(decoded, path, naming))
  }
}

// No file that matches a --keep pattern is in a family.
spec fn spares_matches(found: Survey, typed: [Text]) -> Bool {
  any protection.parse(patterns) returned rules {
    patterns == typed and every family in found.families { protection.has_no_match(family, rules) }
  }
}

// The survey isn't given the patterns, and no file is an orphan unless it was one there.
spec fn has_no_orphan_by_keep(found: Survey) -> Bool {
  any survey.run(_, _, _, _, _, _) returned plain { protection.comes_from(found, plain) }
}

// Nothing on the disk changes without --set-aside or --restore.
claim before open_mover(_, _) {
  any cli.read<Options>(_, _, _, _, _) returned options {
    options.set_aside is not none or options.restore is not none
  }
}

claim before set_aside(_, _) { open_mover returned _ }
claim before restore(_, _) { open_mover returned _ }
claim never uses files except [files.read, open_mover, set_aside, restore]
claim never uses programs

// No file is ever written, removed or replaced. Files and drafted folders are only renamed, to a
// name that's free, and the rest of these are only for folders.
claim never uses files except [
  files.read,
  io.Folder.rename_new,
  io.Folder.open_to_edit,
  io.Folder.lock,
  io.Folder.sync,
  io.Folder.sync_all,
  io.Folder.make_folders,
  io.Folder.remove_folder_if_empty,
  file_details.copy_permissions,
  file_details.set_metadata,
]

// What a run does besides the survey. A Mover has the holding folder's lock until it's dropped.
type Job = survey_only | set_aside(Mover) | restore(Mover, holding: Tree)

// What a run goes by, once it has been read and checked.
data Inputs {
  options: read Options,
  uploads: Tree,
  window: Window,
  naming: Naming,
  exported: List<export.Record>,
  keep_rules: List<KeepRule>,
}

// An input that the survey can't use, with the message for the user.
data Refusal { message: Text }

// Absolute paths that lead into the tree need no --prefix, whether or not its name is a link.
fn prefixes(options: Options) -> List<Text> {
  var all = copy options.prefix
  for top in [io.real_path(options.tree.path()), copy options.tree.text()] {
    if top.starts_with("/") { all.push("{top.trim_suffix("/")}/") }
  }

  all
}

// A start that's later than the truth would turn new uploads into orphans, so this looks for signs
// of the wrong time zone, or of an old export with today's times.
fn check_times(options: Options, window: Window) {
  if window.finished > Clock.now() + window.margin {
    fail Refusal { message: "--finished is in the future, by this machine's clock" }
  }

  if io.stat(options.export.path()) is some(stat) and stat.kind == :file {
    written = stat.modified.moment()
    if written < window.cutoff() {
      fail Refusal { message: "{options.export.text()} was written at {written}, before --started" }
    }
  }
}

// An export that died between two rows looks whole, and would make orphans of the rest's files.
fn check_rows(options: Options, rows: Size) {
  if options.rows is some(promised) and rows != promised {
    found = rows.with_noun("record", "records")
    fail Refusal { message: "{options.export.text()}: it has {found}, but --rows is {promised}" }
  }

  if options.rows is none and rows == 0 {
    fail Refusal {
      message: "{options.export.text()}: it has no records, which only --rows 0 allows",
    }
  }
}

fn read_export(options: Options) -> List<export.Record> {
  contents = io.reader(options.export.path()).read_all()
  spellings = prefixes(options)
  export.parse(contents, spellings) catch e {
    fail Refusal { message: "{options.export.text()}: {e}" }
  }
}

fn read_rules(options: Options) -> Naming {
  contents = io.reader(options.rules.path()).read_all()
  Naming.parse(system.decode_file_name(contents)) catch e {
    fail Refusal { message: "{options.rules.text()}: {e}" }
  }
}

fn read_keep_rules(options: Options) -> List<KeepRule> {
  protection.parse(options.keep) catch e {
    fail Refusal { message: "--keep {e.typed}: {e.message}" }
  }
}

fn open_mover(options: Options, folder: cli.File) -> Mover {
  Mover.open(options.tree.path(), folder.path()) catch file_moves.BadFolder(problem) {
    fail Refusal { message: "{folder.text()}: {problem.message}" }
  }
}

fn open_job(options: Options) -> Job {
  if options.set_aside is some(folder) { return :set_aside(open_mover(options, folder)) }
  folder = options.restore else return :survey_only
  :restore(open_mover(options, folder), Tree.open(folder.path()))
}

fn run(options: Options) -> u8 {
  window = Window { started: options.started, finished: options.finished, margin: options.margin }
  keep_rules = read_keep_rules(options)
  uploads = Tree.open(options.tree.path())
  job = open_job(options)
  check_times(options, window)
  naming = read_rules(options)
  exported = read_export(options)
  check_rows(options, exported.size)

  inputs = Inputs { options, uploads, window, naming, exported, keep_rules }
  match take job {
    :survey_only => print_report(inputs, run_survey(inputs), moves: none)
    :set_aside(mover) => {
      found = run_survey(inputs)
      print_report(inputs, found, set_aside(mover, found))
    }
    :restore(mover, holding) => restore_and_survey(inputs, mover, holding)
  }
}

fn restore_and_survey(inputs: Inputs, take mover: Mover, take holding: Tree) -> u8 {
  plan = plan_restore(inputs, holding)
  suspect_folders = copy plan.suspect_folders
  moves = restore(mover, plan)
  found = run_survey(inputs, suspect_folders) catch e {
    // It's too late to refuse, which would say that nothing has moved.
    return report_incomplete("the survey failed after the restore: {e.unquoted()}")
  }

  print_report(inputs, found, moves)
}

fn plan_restore(inputs: Inputs, take holding: Tree) -> restore_plan.Plan {
  restore_plan.choose(
    holding, inputs.uploads, inputs.exported, inputs.naming, inputs.window, inputs.keep_rules,
    inputs.options.all,
  )
}

// Surveys the tree, applies --keep and gives the warnings.
fn run_survey(inputs: Inputs, suspect_folders: Set<Text> = Set()) -> Survey {
  surveyed = survey.run(
    inputs.uploads, inputs.exported, inputs.naming, inputs.window, inputs.options.settle,
    suspect_folders,
  )
  found = protection.protect(surveyed, inputs.keep_rules)
  for line in found.unused_rules { warn_of_rule(inputs.options, line) }
  for typed in protection.unmatched(inputs.keep_rules, found.listing.files) {
    warn_of_pattern(typed)
  }

  found
}

// Returns the exit code.
fn print_report(inputs: Inputs, found: Survey, moves: Moves?) -> u8 {
  io.with_stdout(add => report.write(inputs.exported, found, moves, add)) catch e {
    return report_incomplete("the report is incomplete: {e}")
  }

  report.outcome_of_run(found, moves).exit_code
}

fn set_aside(take mover: Mover, found: Survey) -> Moves {
  claim before family_moves.set_aside(_, leaving) {
    every files in leaving {
      every file in files {
        any family in found.families {
          family.verdict is :abandoned and any member in family.members { member.file == file }
        }
      }
    }
  }

  // Nothing moves after a survey that's incomplete or has a warning.
  claim before family_moves.set_aside(_, _) {
    found.unused_rules.is_empty()
      and found.listing.unreadable.is_empty()
      and (every verdict in found.verdicts { verdict is not :unreadable(_) })
      and every family in found.families { family.verdict is not :undecided }
  }

  if report.outcome(found) is :incomplete { return withhold("the survey is incomplete") }
  if not found.unused_rules.is_empty() { return withhold("a rule has a warning") }

  abandoned = found.families.filter(family => family.verdict is :abandoned)
  family_moves.set_aside(
    edit mover,
    abandoned.map(family => family.members.map(member => member.file)),
  )
}

fn withhold(reason: Literal) -> Moves {
  Log.line("upload-survey: nothing was moved, since {reason}")
  Moves { direction: :outward, has_gaps: true }
}

// Takes the plan, so that its lists of files are freed before the survey.
fn restore(take mover: Mover, take plan: restore_plan.Plan) -> Moves {
  warn_of_gaps("DIR", plan.unreadable)
  warn_of_gaps("the tree", plan.faults)
  has_gaps = not plan.unreadable.is_empty() or not plan.faults.is_empty()
  family_moves.restore(edit mover, plan.families, has_gaps)
}

fn warn_of_gaps(place: Literal, gaps: [Unreadable]) {
  for gap in gaps {
    Log.line("upload-survey: couldn't read {gap.path} in {place}: {gap.error}")
  }
}

// A mistyped rule matches nothing, and its thumbnails become orphans. But a size may also not be in
// use yet, so the survey goes on.
fn warn_of_rule(options: Options, line: Int) {
  place = system.unquoted_line("{options.rules.text()}: line {line}")
  Log.line("upload-survey: warning: {place}: no file in the tree is a thumbnail by this rule")
}

fn warn_of_pattern(typed: Str) {
  Log.line("upload-survey: warning: --keep {system.unquoted_line(typed)} matches no file")
}

// Prints the message on standard error, with any control characters escaped, and returns the code.
fn report_error(exit_code: u8, message: Str) -> u8 {
  io.report(exit_code, "upload-survey: {system.unquoted_line(message)}")
}

fn report_incomplete(message: Str) -> u8 {
  report_error(report.Outcome.incomplete.exit_code, message)
}

fn main() -> u8 {
  options = cli.read<Options>("upload-survey") catch e { return cli.report(e) }
  run(options) catch e {
    match e {
      Refusal(refusal) => report_error(2, refusal.message)
      io.Error(failure) => report_error(2, failure.unquoted())
    }
  }
}
