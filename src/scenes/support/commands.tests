// Exports a simulated shop's records, and builds and runs the command lines that survey it.
import shlex
import sim
import server/scenarios { CommandResult, run_command, wait, write_file }

pub const cdn = "https://cdn.example/u/"
pub const long_ago = "--started 2020-01-01T00:00:00Z --finished 2020-01-01T00:01:00Z"

// Exports records with the ids 1, 2 and so on, which takes a minute. Returns the survey's
// arguments.
pub fn export_paths(paths: [Str]) -> Text { export_while(paths, () => wait(1m)) }

// The same, for an export that lasts as long as `meanwhile` does.
pub fn export_while(paths: [Str], meanwhile: fn()) -> Text {
  started = Clock.now()
  var text = "id,path\n"
  for index, path in paths { text.add("{index + 1},{path}\n") }
  meanwhile()
  write_file("export.csv", text)
  arguments = "up export.csv rules --started {started} --finished {Clock.now()}"
  if paths.is_empty() { "{arguments} --rows 0" } else { arguments }
}

// Exports the paths, and returns the arguments that set orphans aside in `hold`.
pub fn setting_aside(paths: [Str]) -> Text {
  "{export_paths(paths)} --rows {paths.size} --prefix {cdn} --settle 0s --set-aside hold"
}

// Exports the paths, and returns the arguments that restore from `hold`.
pub fn restoring(paths: [Str]) -> Text { setting_aside(paths).replace("--set-aside", "--restore") }

pub fn keeping(arguments: Str, patterns: [Str]) -> Text {
  arguments + patterns.map(pattern => " " + shlex.join(["--keep", pattern])).join("")
}

// Runs a command, and calls `meanwhile` just before one of its file operations. The second result
// is none if the command ends first.
pub fn run_with_pause<T>(
  arguments: Str,
  operation: Int,
  meanwhile: concurrent fn() -> T,
) -> (CommandResult, T?) {
  sim.pause_at_file_operation(operation, 10s, () => run_command(arguments), _ => meanwhile())
}

pub fn expect_refusal(arguments: Str, message: Str) {
  run = run_command(arguments)
  expect run.exit_code == 2 and run.stdout == ""
  expect run.stderr.contains(message)
}

// How a shop's files stand to its export, and what that makes of a lost file and of a stray.
pub table Age | lost: Str            | stray: Str   | doubt: Str {
  older       | "missing"            | "abandoned"  | ""
  newer       | "missing_or_deleted" | "too_recent" | ":changed"
}

pub fn Age.arguments(self, paths: [Str]) -> Text {
  "{export_paths(paths)} --prefix {cdn} {if self == :newer { long_ago } else { "" }}"
}

pub fn Age.survey(self, paths: [Str]) -> CommandResult { run_command(@arguments(paths)) }

// Returns the lines for families that have one file each.
pub fn Age.strays(self, paths: [Str]) -> List<Text> { paths.map(path => "{@stray} {path}{@doubt}") }

pub const htaccess = `{dir/}.htaccess`
