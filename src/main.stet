// powerplan SITE [--effort N]
import cli
import io
import system
import ./planner { NoPlan }
import ./report
import ./search { Effort }
import ./site_file

// Connects a sound crew's equipment to its generators, with the cables that it owns.
data Options {
  site: cli.FileOrDash,  // a JSON file that describes the site, or - for standard input
  effort: Effort = 1,    // search N times as long
}

Options is cli.Cli { site as "SITE", effort as "--effort N" }

const exit_no_plan: u8 = 1
const exit_bad_input: u8 = 2
const exit_output_lost: u8 = 3

fn report_error(exit_code: u8, message: Str) -> u8 {
  io.report(exit_code, "powerplan: {system.unquoted_line(message)}")
}

fn report_no_plan(failure: NoPlan) -> u8 {
  (headline, reasons) = match failure {
    :impossible(reasons) => ("no plan is possible.", reasons)
    :not_found(reasons) =>
      ("no plan was found, though a higher --effort may find one. In the best attempt:", reasons)
  }

  io.print_error("powerplan: {headline}\n  {reasons.join("\n  ")}")
  exit_no_plan
}

fn read_bytes(file: cli.FileOrDash) -> List<u8> {
  reader = io.reader_or_stdin(file.path())
  reader.read_all()
}

fn main() -> u8 {
  options = cli.read<Options>("powerplan") catch e { return cli.report(e) }
  bytes = read_bytes(options.site) catch e { return report_error(exit_bad_input, "{e}") }
  source = bytes.utf8() else return report_error(exit_bad_input, "the site's file isn't UTF-8")
  site = site_file.read(source) catch e { return report_error(exit_bad_input, e.message) }
  plan = planner.make_plan(site, options.effort) catch e { return report_no_plan(e) }
  io.write_stdout(report.write(plan)) catch e {
    return report_error(exit_output_lost, "the output is incomplete: {e.text()}")
  }

  0
}
