import cli
import grants
import io
import system
import ./audit { Audit, is_self_contained }
import ./deployment { Deployment }
import ./evidence { is_faithful }
import ./report
import ./survey { survey }

// Shows which symbolic links in a deployment folder loop, dangle or lead outside it. Exits with 0
// if all are sound, 1 if any is bad or unresolved, and 2 if the check couldn't be made.
data Options { folder: cli.File }

Options is cli.Cli { folder as "FOLDER" }

fn main() -> u8 {
  // Only --help exits with 0 and no survey.
  claim if result == 0 {
    cli.report returned 0
      or any survey returned found { is_faithful(found) and is_self_contained(found) }
  }

  // A sound folder isn't turned away.
  claim if result != 0 {
    cli.report called
      or survey failed _
      or report.print failed _
      or result == 1 and any survey returned found { not is_self_contained(found) }
  }

  // Unless something failed, the report on that folder was printed.
  claim if result != 2 {
    cli.report called or any report.print(shown, audit) returned _ {
      audit == Audit.of(shown) and any survey returned found { identical(found, shown) }
    }
  }

  claim never uses Deployment except [survey]
  claim never uses files except [Deployment]

  options = cli.read<Options>("linktrace") catch e { return cli.report(e) }
  tree = survey(grants.readable(options.folder.path())) catch e {
    why = system.unquoted_line(e.message)
    return io.report(2, "linktrace: can't list {options.folder}: {why}")
  }

  audit = Audit.of(tree)
  report.print(tree, audit) catch e {
    return io.report(2, "linktrace: the report is incomplete: {e}")
  }

  if audit.passes() { 0 } else { 1 }
}
