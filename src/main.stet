// idkey FILE
//
// Reads a chart of species and their traits, and prints the cheapest key to them.
import cli
import io
import system
import ./chart { Chart }
import ./chart_file
import ./initials
import ./report { Report }
import ./search
import ./sure { Sureness }
import ./sure_search
import ./work { Effort, OutOfEffort, Work, never_ran_out }

// Prints the two-way identification key with the lowest expected cost, for up to 16 species, and
// the pairs that no trait reliably separates. The file is CSV, laid out like this:
//
//   species,frequency,crest,wing (mm)
//   cost,,1,4
//   Crested Tit,5,yes,60-67
//   Great Tit,30,no,72-80
//
// A trait's cells are yes, no or either, or else numbers or ranges.
data Options {
  file: cli.FileOrDash,  // the CSV file, or - for standard input
  sure: Sureness?,       // stop once one species is P% likely, for a shorter key
  effort: Effort = 30,   // give up after N units of work, each roughly a second's worth
  initials: Bool,        // print each genus as its initial, as in P. major
}

Options is cli.Cli {
  file as "FILE", sure as "--sure P", effort as "--effort N", initials as "--initials"
}

const exit_mistake: u8 = 1
const exit_unreadable: u8 = 2
const exit_output_lost: u8 = 3
const exit_gave_up: u8 = 4

// Prints the message on standard error, with any control characters escaped, and returns the code.
fn report_error(exit_code: u8, message: Str) -> u8 {
  io.report(exit_code, "idkey: {system.unquoted_line(message)}")
}

fn report_for(chart: Chart, sureness: Sureness?, take work: Work) -> Report {
  cheapest = match sureness {
    none => search.cheapest_key(chart, edit work)
    some(percent) => sure_search.cheapest_key(chart, percent, edit work)
  }

  Report(chart, cheapest.key, cheapest.expected_cost, sureness, edit work)
}

fn main() -> u8 {
  claim never panics except ["deep recursion"]
  claim never uses Clock
  claim never uses Stdout except [io.write_stdout, cli.read, cli.report]

  // No key is printed if the effort ran out anywhere, so none is cut short or settled for.
  claim before io.write_stdout(_) { never_ran_out() }
  claim if result == exit_gave_up { io.write_stdout never called }

  options = cli.read<Options>("idkey") catch e { return cli.report(e) }
  contents = io.reader_or_stdin(options.file.path()).read_all() catch e {
    return report_error(exit_unreadable, "{e}")
  }

  var chart = chart_file.parse(chart_file.decode(contents)) catch mistake {
    place = if mistake.line is some(line) { "line {line}: " } else { "" }
    return report_error(exit_mistake, place + mistake.message)
  }

  if options.initials { initials.shorten(edit chart) }

  var report = report_for(chart, options.sure, Work(options.effort)) catch OutOfEffort {} {
    return report_error(exit_gave_up, "too many traits overlap, so remove some or raise --effort")
  }

  while report.next_page() is some(page) {
    io.write_stdout(page) catch e {
      return report_error(exit_output_lost, "the output is incomplete: {e}")
    }
  }

  0
}
