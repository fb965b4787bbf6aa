import cli
import io
import system
import ./effort
import ./page_file
import ./plan
import ./report
import ./show_file { Mistake }

// Picks wireless microphone frequencies that stay clear of each other's ghosts, scene by scene.
//
// SHOW is a text file, or - for standard input, with lines like these. Frequencies are in MHz.
//
//     permit: 606 to 614, 863 to 865
//     mic Thandi: 606 to 630 step 25 kHz
//     mic Sipho: 863.1, 863.9, 864.5
//     scene Opening: Thandi, Sipho
//     distance 2a-b: 100 kHz
//     now Thandi: 606.125
//     keep: Thandi
//
// A microphone that's kept stays on today's setting, from its now line or from --from.
//
// Exits with 0 if the plan is clean, 1 if clashes remain, 2 if the show or the page can't be read,
// and 3 if output was lost.
data Options {
  show: cli.FileOrDash,
  from: cli.File?,  // a page that was printed earlier, to retune as few of its settings as possible
  effort: u16 = effort.default_level,  // how long to search, at about half a second each
  spares: u8 = 3,  // the most spare channels to list for a microphone
}

Options is cli.Cli { show as "SHOW", from as "--from FILE" }

fn main() -> u8 {
  options = cli.read<Options>("mics") catch e { return cli.report(e) }
  var show = show_file.parse(read_text(options.show.path())) catch mistake {
    return io.report(2, "mics: {options.show}: {explained(mistake)}")
  }

  if options.from is some(file) {
    rows = page_file.parse(read_text(file.path())) catch mistake {
      return io.report(2, "mics: {file}: {explained(mistake)}")
    }

    page_file.apply(rows, edit show)
  }

  show_file.check_keeps(show) catch mistake {
    return io.report(2, "mics: {options.show}: {explained(mistake)}")
  }

  found = plan.make(show, effort.work_at(options.effort), options.spares)
  io.write_stdout(report.write(show, found)) catch e {
    return io.report(3, "mics: the plan wasn't printed in full: {e.reason}")
  }

  if found.verdict is :clean { 0 } else { 1 }
}

// Reads standard input if there's no path.
fn read_text(path: Path?) -> Text {
  contents = io.reader_or_stdin(path).read_all() catch e {
    fail Mistake { line: none, message: "{e.reason}" }
  }

  contents.into_text() else fail Mistake { line: none, message: "it isn't UTF-8 text" }
}

fn explained(mistake: Mistake) -> LogLine {
  place = if mistake.line is some(line) { "line {line}: " } else { "" }
  system.unquoted_line(place + mistake.message)
}
