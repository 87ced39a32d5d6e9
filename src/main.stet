// The command line, and all of the program's input and output.
import cli
import io
import system
import ./analysis { Analysis }
import ./film { Frame }
import ./motion { Limits, Ratio }
import ./picture { Length, Picture }
import ./report
import ./sheet { BadInput }
import ./skips { Skips }
import ./tables
import ./verdicts { Verdict }

type Output = report | cells | times | doubts | checklist | sightings

// Stitches broken cell tracks into family trees. FILE is a CSV with the columns frame, track, x, y
// and area, and perhaps time. With no FILE, it reads standard input.
data Options {
  file: cli.FileOrDash?,
  print: Output = :report,      // a report to read, or one table as CSV
  width: Length,                // the picture's width, in the units of x
  height: Length,               // the picture's height, in the units of y
  interval: Length = 1.0,       // the time between frames, if there's no time column
  max_gap: Frame = 3,           // the most frames in a row that a cell may be missing from
  max_step: Length?,            // the farthest that a cell moves in one frame (default: measured)
  max_size_ratio: Ratio = 1.5,  // how many times larger or smaller a cell may be after a gap
  // the most missed frames at a division that still counts as observed
  max_division_gap: Frame = 0,
  checked: List<cli.File>,   // a checklist with your verdicts filled in
  skip_frames: List<Skips>,  // the frames that are out of focus, as in 12,40-45
}

Options is cli.Cli {
  file as "FILE",
  print as "-p --print",
  checked as "--checked FILE",
  skip_frames as "--skip-frames LIST"
}

fn render(found: Analysis, output: Output, checked: [Verdict]?) -> Text {
  match output {
    :report => report.text(found, checked)
    :cells => tables.cells(found)
    :times => tables.times(found)
    :doubts => tables.doubts(found)
    :checklist => tables.checklist(found)
    :sightings => tables.sightings(found)
  }
}

fn report_error(exit_code: u8, message: Str) -> u8 {
  io.report(exit_code, "celltrees: {system.unquoted_line(message)}")
}

fn read_input(file: cli.FileOrDash?) -> List<u8> { io.reader_or_stdin(file?.path()).read_all() }

fn read_verdicts(files: [cli.File]) -> List<Verdict> {
  files.flat_map(file => verdicts.parse(file.text(), io.read(file.path())))
}

fn main() -> u8 {
  options = cli.read<Options>("celltrees") catch e { return cli.report(e) }
  input = read_input(options.file) catch e { return report_error(2, "{e}") }
  checked = read_verdicts(options.checked) catch e {
    return match e {
      io.Error(unread) => report_error(2, "{unread}")
      BadInput(bad) => report_error(1, bad.message)
    }
  }

  text = input.utf8() else return report_error(1, "the input isn't UTF-8 text")
  picture = Picture { width: options.width, height: options.height }
  skipped = Skips.union_of(options.skip_frames)
  recording = film.parse(text, picture, options.interval, skipped) catch e {
    return report_error(1, e.message)
  }

  (first, last) = recording.file_frames
  if recording.usual_interval is none and first < last {
    io.print_error("celltrees: warning: no two frames are in a row, and frames should count by 1")
  }

  limits = Limits {
    max_gap: options.max_gap,
    max_step: options.max_step,
    max_size_ratio: options.max_size_ratio,
    max_division_gap: options.max_division_gap,
  }

  found = analysis.analyze(recording, limits, checked) catch e { return report_error(1, e.message) }
  output = render(found, options.print, if options.checked.is_empty() { none } else { checked })
  io.with_stdout(add => add(output)) catch e {
    return report_error(3, "the output is incomplete: {e.text()}")
  }

  0
}
