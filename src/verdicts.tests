const header = "kind,from_frame,to_frame,from_tracks,to_tracks,verdict\n"

fn refusal(contents: [u8]) -> Text {
  _ = parse("seen.csv", contents) catch e { return e.message }
  "accepted"
}

test "columns are found by name, and other columns and rows with no verdict are ignored" {
  text = "\u{feff}Verdict;note;kind;from_frame;to_frame;from_tracks;to_tracks;was\r\n"
    + " ;later;nonsense;x;;;;\r\n"
    + "Yes;swapped;Parting;13.0;14; p ;r + q;e + d\r\n"
  expect parse("seen.csv", text) == [
    Verdict {
      file: "seen.csv",
      line: 3,
      kind: :parting,
      from_frame: 13,
      to_frame: 14,
      from_tracks: "p",
      to_tracks: "r + q",
      was: "e + d",
      is_yes: true,
    },
  ]
}

test "was may be left out, and a name loses the ' that a table gave it" {
  expect parse("seen.csv", header + "join,1,2,'=a,'b,NO\n")
      .map(row => (row.from_tracks, row.to_tracks, row.was, row.is_yes))
    == [("=a", "'b", "", false)]
}

test "a missing column is refused, even with no rows" {
  column = needed_columns[each(0..6)]
  expect refusal(header.replace(column, "other"))
    == "seen.csv: line 1: there's no column called {column}"
  expect refusal("") == "seen.csv: line 1: there's no column called kind"
  expect refusal(header) == "accepted"
}

test "a bad row is refused with its file and line" {
  (row, message) = each(
    ("merge,1,2,a,b,yes", "kind has to be join, division, touch or parting"),
    ("join,1,2,a,b,y", "verdict has to be yes or no"),
    ("join,2,2,a,b,no", "to_frame has to be after from_frame"),
    ("join,3,2,a,b,yes", "to_frame has to be after from_frame"),
    ("join,-1,2,a,b,yes", "from_frame has to be a whole number, from 0 up"),
    ("join,nan,2,a,b,yes", "from_frame has to be a whole number, from 0 up"),
    ("join,1,2.5,a,b,yes", "to_frame has to be a whole number, from 0 up"),
    ("join,1,1e99,a,b,yes", "to_frame has to be a whole number, from 0 up"),
  )
  expect refusal("{header}join,1,2,a,b,yes\n{row}\n") == "seen.csv: line 3: {message}"
}

test "so is a file that isn't a table" {
  expect refusal(header + "join,1,2,a,b\n").starts_with("seen.csv: line 2: ")
  expect refusal("was,was," + header).starts_with("seen.csv: line 1: ")
  expect refusal(concat([header, "\njoin,", [255]])) == "seen.csv: line 3: this isn't UTF-8 text"
}
