// Judges boards against overlays, for a page of the matrix.
import json
import ./compatibility { Layer, Verdict }

// One overlay's verdicts, with one for each board.
pub type Row = List<Verdict>

// Returns a row for each of the first few overlays. A cell never leaves out a reason, so it's the
// page that ends early, with the row that brings its reasons to `max_reasons`.
pub fn judge_rows(boards: [Layer], overlays: [Layer], max_reasons: Size) -> List<Row> {
  claim min(1, overlays.size) <= result.size <= overlays.size
  claim every at, row in result { is_row_for(row, boards, overlays[at]) }

  var rows = List<Row>(), reasons = 0
  for overlay in overlays {
    row = boards.map(board => compatibility.judge([board, overlay]))
    reasons += row.sum(verdict => verdict.unresolved.size + verdict.contested.size)
    rows.push(row)
    if reasons >= max_reasons { break }
  }

  rows
}

// Each cell is what its pairing gets when it's judged alone.
spec fn is_row_for(row: Row, boards: [Layer], overlay: Layer) -> Bool {
  row.size == boards.size
    and every at, verdict in row { compatibility.is_verdict_on([boards[at], overlay], verdict) }
}

// The cache keeps rows as JSON, which mustn't lose or change a reason.
pub proof fn rows_read_back(rows: List<Row>) {
  claim json.try_decode<List<Row>>(json.encode(rows)) == rows
}
