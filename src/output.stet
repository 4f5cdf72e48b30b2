// What more than one command prints: the last transaction kept, pages and records.
import io
import ./engine { Engine }
import ./layout { Page }
import ./reader { Cursor }
import ./records { RecordNumber }

// Records are printed as many lines at a time as fit in this. A pipe takes that whole or not at
// all.
const piece_bytes = 4096

pub fn print_line(line: [u8]) { io.write_stdout(concat([line, "\n"])) }

pub fn report_recovery(engine: Engine) { print_line("kept {engine.journal.committed()}") }

pub fn page_line(engine: Engine, page: Page) -> List<u8> {
  contents = engine.get(page) else return concat(["{page} is unused"])
  concat(["{page}: ", contents])
}

// Walks over some records, and gathers their lines into pieces.
pub type Listing { cursor: Cursor, end: RecordNumber, piece: List<u8> = [] }

// Why a listing has stopped short of its end.
pub type Interruption = full(piece: List<u8>) | damaged(RecordNumber)

// It lists the records numbered `from` or higher, and `count` at most.
pub fn Listing.new(engine: Engine, from: RecordNumber = 0, count: Size? = none) -> Listing {
  cursor = engine.cursor(from)
  next = engine.span().next.number
  end = if count is some(most) { min(cursor.number + most, next) } else { next }
  Listing { cursor, end }
}

// Returns none after the last record, when the last piece is still to be taken.
pub fn Listing.advance(edit self, engine: Engine) -> Interruption? {
  for number in @cursor.number..@end {
    text = engine.next_record(edit @cursor) else return :damaged(number)
    if @add_line(concat(["record {number}: ", text])) is some(piece) { return :full(piece) }
  }

  none
}

// If the line doesn't fit, this starts a new piece with it, and returns the full one.
pub fn Listing.add_line(edit self, line: [u8]) -> List<u8>? {
  if not @piece.is_empty() {
    if @piece.size + line.size + 2 > piece_bytes { return replace(edit @piece, copy line) }
    @piece.push('\n')
  }

  @piece.extend(line)
  none
}

// Returns the lines that have been gathered since the last piece, if there are any.
pub fn Listing.take_piece(edit self) -> List<u8>? {
  if @piece.is_empty() { none } else { replace(edit @piece, []) }
}
