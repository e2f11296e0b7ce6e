// Words each refusal. To refuse is to exit with 2 and say why the check couldn't be made.

import cli
import glue
import io
import system
import ./deployment { NotGranted }
import ./given { NotAPlace }
import ./own_file { UnsureSource }
import ./quoting { quoted }

// The folder was gone by the time that it had been looked through.
pub data Deleted {}

// This keeps an error in writing the report apart from one in reading a FILE.
pub data IncompleteReport { error: io.Error }

// Returns the exit code of `check`, or refuses if that fails.
pub fn refuse_on_failure(
  folder: cli.File,
  check: fn() -> u8 fails NotGranted | glue.LibraryError | Deleted | NotAPlace | UnsureSource | io.Error | IncompleteReport,
) -> u8 {
  check() catch e {
    reason: LogLine = match e {
      NotGranted(_) => why_not_granted(folder)
      glue.LibraryError { message } => "can't list {folder}: {system.unquoted_line(message)}"
      Deleted(_) => "{folder} was deleted during the run"
      NotAPlace(bad) => why_not_a_place(bad)
      UnsureSource { file } => "can't be sure that {file} is from the release that's being checked"
      io.Error(error) => "can't read {error}"
      IncompleteReport { error } => "the report is incomplete: {error}"
    }

    io.report(2, "linktrace: {reason}")
  }
}

// The sandbox looks the name up before main starts, and can't be given one that has a line break.
fn why_not_granted(folder: cli.File) -> LogLine {
  if folder.text().has('\n') {
    "can't list {folder}: its name has a line break"
  } else {
    "{folder} changed as the run began"
  }
}

fn why_not_a_place(bad: NotAPlace) -> LogLine {
  rule = `it has to begin with "/" or a run of "..", and go on with names other than ".."`
  line = if bad.line is some(at) { "{quoted(at.file)}, line {at.number}: " } else { "" }
  system.unquoted_line("{line}{quoted(bad.written)} isn't a place: {rule}")
}
