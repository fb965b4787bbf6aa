import cli
import io
import system
import ./plan
import ./report
import ./show_file

// Picks wireless microphone frequencies that stay clear of each other's ghosts, scene by scene.
//
// SHOW is a text file, or - for standard input, with lines like these. Frequencies are in MHz.
//
//     permit: 606 to 614, 863 to 865
//     mic Thandi: 606 to 630 step 25 kHz
//     mic Sipho: 863.1, 863.9, 864.5
//     scene Opening: Thandi, Sipho
//     distance 2a-b: 100 kHz
//     now Thandi: 606.125
//
// Exits with 0 if the plan is clean, 1 if clashes remain, 2 if the show can't be read, and 3 if
// output was lost.
data Options {
  show: cli.FileOrDash,
  effort: u16 = 10,  // how long to search, at about half a second each
  spares: u8 = 3,    // the most spare channels to list for a microphone
}

Options is cli.Cli { show as "SHOW" }

const work_per_effort = 100_000_000

fn main() -> u8 {
  options = cli.read<Options>("mics") catch e { return cli.report(e) }
  contents = io.reader_or_stdin(options.show.path()).read_all() catch e {
    return io.report(2, "mics: {options.show}: {e.reason}")
  }

  text = contents.utf8() else return io.report(2, "mics: {options.show}: it isn't UTF-8 text")
  show = show_file.parse(text) catch mistake {
    place = if mistake.line is some(line) { "line {line}: " } else { "" }
    return io.report(2, "mics: {options.show}: {system.unquoted_line(place + mistake.message)}")
  }

  found = plan.make(show, Int(options.effort) * work_per_effort, options.spares)
  io.write_stdout(report.write(show, found)) catch e {
    return io.report(3, "mics: the plan wasn't printed in full: {e.reason}")
  }

  if found.verdict is :clean { 0 } else { 1 }
}
