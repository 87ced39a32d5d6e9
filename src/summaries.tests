// What was found in a film, in short forms that a test can compare.
import ./analysis { Analysis }

// Each cell's tracks.
pub fn histories(found: Analysis) -> List<Text> {
  found.cells().map(cell => cell.track_names().join(">"))
}

// Each doubt, as its kind, its first frame and its reasons.
pub fn doubted(found: Analysis) -> List<Text> {
  found.doubts.map(doubt => {
    "{doubt.kind.text} {doubt.before.frame}: {doubt.reasons.map(reason => reason.name).join(" ")}"
  })
}

// Each cell's tracks, frames, origin and fate.
pub fn stories(found: Analysis) -> List<Text> {
  List.filled_by(found.cells().size, id => {
    cell = found.cells()[id]
    frames = "{cell.first().frame}-{cell.last().frame}"
    "{cell.track_names().join(">")} {frames} {found.origin(id).name} {found.fate(id).name}"
  })
}

pub fn division_count(found: Analysis) -> Int {
  found.cells().count(cell => cell.daughters is not none)
}
