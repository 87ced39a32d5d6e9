// Reads what the user made of the links, after looking at the film.
import csv
import ./film { Frame, as_frame }
import ./sheet { BadInput, Sheet, bad_line }

pub table Kind | source_count: Int | target_count: Int {
  join         | 1                 | 1
  division     | 1                 | 2
  touch        | 2                 | 1
  parting      | 1                 | 2
}

// One row. Its tracks are as they were written, since only the film can tell "a + b" from one name.
pub data Verdict {
  file: Text,
  line: Int,
  kind: Kind,
  from_frame: Frame,
  to_frame: Frame,
  from_tracks: Text,
  to_tracks: Text,
  was: Text,
  is_yes: Bool,
} where from_frame < to_frame

pub fn Verdict.place(self) -> Text { "{@file}: line {@line}" }

pub fn Verdict.refusal(self, message: Str) -> BadInput {
  BadInput { message: "{@place()}: {message}" }
}

const needed_columns: List<Text> = [
  "kind", "from_frame", "to_frame", "from_tracks", "to_tracks", "verdict",
]

// Returns the rows that have a verdict. `file` is the name for messages.
pub fn parse(file: Str, contents: [u8]) -> List<Verdict> {
  parse_rows(file, as_text(contents)) catch e { fail BadInput { message: "{file}: {e.message}" } }
}

fn as_text(contents: [u8]) -> Str {
  if contents.utf8() is some(text) { return text }
  at = contents.split('\n').list().find_where(line => line.utf8() is none)
    else panic("a line break is never inside a character")
  fail bad_line(at + 1, "this isn't UTF-8 text")
}

fn parse_rows(file: Str, text: Str) -> List<Verdict> {
  var sheet = Sheet.new(text, needed_columns + ["was"])
  if needed_columns.first_where(column => not sheet.has(column)) is some(missing) {
    fail bad_line(sheet.line(), "there's no column called {missing}")
  }

  var verdicts = List<Verdict>()
  while sheet.next() {
    if not field(sheet, "verdict").is_empty() { verdicts.push(parse_row(file, sheet)) }
  }

  verdicts
}

fn parse_row(file: Str, sheet: Sheet) -> Verdict {
  line = sheet.line()
  kind = Kind.from_name(field(sheet, "kind").lower_ascii())
    else fail bad_line(line, "kind has to be join, division, touch or parting")
  answer = field(sheet, "verdict").lower_ascii()
  if answer != "yes" and answer != "no" { fail bad_line(line, "verdict has to be yes or no") }
  (from_frame, to_frame) = (frame(sheet, "from_frame"), frame(sheet, "to_frame"))
  if to_frame <= from_frame { fail bad_line(line, "to_frame has to be after from_frame") }

  Verdict {
    file,
    line,
    kind,
    from_frame,
    to_frame,
    from_tracks: field(sheet, "from_tracks"),
    to_tracks: field(sheet, "to_tracks"),
    was: field(sheet, "was"),
    is_yes: answer == "yes",
  }
}

// Only `was` can be missing. The checklist put a ' in front of whatever could run as a formula.
fn field(sheet: Sheet, column: Str) -> Text { csv.unescape_formula(sheet.get(column) else "") }

fn frame(sheet: Sheet, column: Str) -> Frame {
  if field(sheet, column).to_float() is some(value) and as_frame(value) is some(whole) {
    return whole
  }

  fail bad_line(sheet.line(), "{column} has to be a whole number, from 0 up")
}
