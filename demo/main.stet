// Two programs in miniature: a text editor that undoes and redraws, and an audio editor that
// splices.
import piecetable { PieceTable, Snapshot }

fn text_of(document: PieceTable<Char>, snapshot: Snapshot) -> Text {
  var text = ""
  for run in document.runs_of(snapshot) {
    for character in run { text.push_char(character) }
  }

  text
}

// Prints the document, and the spans that a screen which still shows `drawn` would have to redraw.
fn redraw(document: PieceTable<Char>, drawn: Snapshot) {
  now = document.snapshot()
  Console.print(text_of(document, now))
  for change in drawn.changes_to(now) {
    removed = text_of(document, drawn.slice(change.before.start, change.before.end))
    added = text_of(document, now.slice(change.after.start, change.after.end))
    Console.print("  at {change.after.start}: \"{removed}\" became \"{added}\"")
  }
}

fn edit_text() {
  var document = PieceTable.new("the quick fox".char_list())
  first = document.snapshot()
  document.replace(4, 9, "sly".char_list())
  document.insert(document.size(), " naps".char_list())
  redraw(document, first)

  // Undo is a restore, and `edited` could still be restored to redo.
  edited = document.snapshot()
  document.restore(first)
  redraw(document, edited)
}

fn edit_audio() {
  var track = PieceTable<i16>.new([0, 0, 0, 900, -700, 300, 10, 20])
  drum = track.slice(3, 6)
  track.delete(0, 6)
  for _ in 0..2 { track.paste(track.size(), drum) }
  Console.print("samples: {track.list()}")
}

fn main() {
  edit_text()
  edit_audio()
}
