// The command line, and all of the program's input and output.
import cli
import io
import system
import ./film
import ./picture { Length, Picture }

// Stitches broken cell tracks into family trees. FILE is a CSV with the columns frame, track, x, y
// and area, and perhaps time. With no FILE, it reads standard input.
data Options {
  file: cli.FileOrDash?,
  width: Length,           // the picture's width, in the units of x
  height: Length,          // the picture's height, in the units of y
  interval: Length = 1.0,  // the time between frames, if there's no time column
}

Options is cli.Cli { file as "FILE" }

fn report_error(exit_code: u8, message: Str) -> u8 {
  io.report(exit_code, "celltrees: {system.unquoted_line(message)}")
}

fn read_input(file: cli.FileOrDash?) -> List<u8> { io.reader_or_stdin(file?.path()).read_all() }

fn main() -> u8 {
  options = cli.read<Options>("celltrees") catch e { return cli.report(e) }
  input = read_input(options.file) catch e { return report_error(2, "{e}") }
  text = input.utf8() else return report_error(1, "the input isn't UTF-8 text")
  picture = Picture { width: options.width, height: options.height }
  recording = film.parse(text, picture, options.interval) catch e {
    return report_error(1, e.message)
  }

  output = "{recording.tracks.size.with_noun("track", "tracks")}\n"
  io.with_stdout(add => add(output)) catch e {
    return report_error(3, "the output is incomplete: {e.text()}")
  }

  0
}
