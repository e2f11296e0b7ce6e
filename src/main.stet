import cli
import grants
import ./audit { Audit, is_shippable }
import ./deployment { Deployment }
import ./evidence { is_faithful }
import ./given { read_places }
import ./refusal { Deleted, IncompleteReport, refuse_on_failure }
import ./report
import ./survey { survey }

type MaxFindings = Int where 0 <= it <= 1_000_000

// Shows which symbolic links in a deployment folder loop, dangle or lead outside it. Exits with 0
// if all are sound or allowed, 1 if any is bad or unresolved, and 2 if the check couldn't be made.
data Options {
  folder: cli.File,
  allow: List<cli.AnyText>,    // let links lead to this place outside, or below it
  allow_from: List<cli.File>,  // allow the place on each line of this file
  // show the first N findings, and any later one that's outside or unresolved
  max_findings: MaxFindings?,
}

Options is cli.Cli {
  folder as "FOLDER"
  allow as "--allow PLACE"
  allow_from as "--allow-from FILE"
  max_findings as "--max-findings N"
}

fn main() -> u8 {
  // Only --help exits with 0 and no survey.
  claim if result == 0 {
    cli.report returned 0 or any survey returned found {
      is_faithful(found) and any read_places returned given { is_shippable(found, given) }
    }
  }

  // A folder of sound and allowed links isn't turned away.
  claim if result != 0 {
    cli.report called
      or Deployment.enter failed _
      or read_places failed _
      or survey failed _
      or Deployment.is_deleted failed _
      or Deployment.is_deleted returned true
      or report.print failed _
      or result == 1 and any survey returned found {
        any read_places returned given { not is_shippable(found, given) }
      }
  }

  // Unless something failed, the report on that folder was printed.
  claim if result != 2 {
    cli.report called or any report.print(shown, audit, _, _) returned _ {
      (any read_places returned given { audit == Audit.of(shown, given) })
        and any survey returned found { identical(found, shown) }
    }
  }

  // The only limit on its findings is the one that was asked for, and it has no say in whether the
  // last line counts allowed links.
  claim before report.print(_, _, counts_allowed, limit) {
    any cli.read<Options> returned options {
      limit == options.max_findings
        and counts_allowed == (options.allow.size + options.allow_from.size > 0)
    }
  }

  // It enters the folder just once, before it reads anything, even a FILE that could keep it
  // waiting. So all of the answers are about the folder that the run began with.
  claim Deployment.enter.calls.size <= 1
  claim before Deployment.list(_, _) { Deployment.enter returned _ }
  claim before Deployment.read_link(_, _, _) { Deployment.enter returned _ }
  claim before read_places(_, _, _, _) { Deployment.enter returned _ }

  // There's only a report if the folder was still there once all of it had been read.
  claim before report.print(_, _, _, _) { last Deployment.is_deleted returned false }
  claim before Deployment.list(_, _) { Deployment.is_deleted never called }
  claim before Deployment.read_link(_, _, _) { Deployment.is_deleted never called }

  claim never uses Deployment.list except [survey]
  claim never uses Deployment.read_link except [survey]
  claim never uses Deployment.identify except [read_places]
  claim never uses files except [Deployment, read_places]

  options = cli.read<Options>("linktrace") catch e { return cli.report(e) }
  refuse_on_failure(options.folder, () => check_release(options))
}

// Prints the report, and returns the exit code.
fn check_release(options: Options) -> u8 {
  release = Deployment.enter(grants.readable(options.folder.path()))
  places = read_places(release, options.folder, options.allow, options.allow_from)
  tree = survey(release)
  if Deployment.is_deleted(release) { fail Deleted {} }

  audit = Audit.of(tree, places)
  counts_allowed = not options.allow.is_empty() or not options.allow_from.is_empty()
  report.print(tree, audit, counts_allowed, options.max_findings) catch error {
    fail IncompleteReport { error }
  }

  if audit.passes() { 0 } else { 1 }
}
