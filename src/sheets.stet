// A CSV file that's written a row at a time, and is known to read back as those rows.
import csv

pub type Sheet { writer: csv.Writer, pub readonly rows: ProofOnly<List<List<Text>>> }
  claim has_rows(@writer.pending_text(), @rows)
  claim @writer.is_for_spreadsheet() and @writer.separator_byte() == ','

// `text` has one line of CSV for each of the rows, in order, and nothing else. Each cell reads back
// as it was given, once any ' that keeps it from running as a formula is taken off.
pub spec fn has_rows(text: [u8], rows: [List<Text>]) -> Bool {
  csv.is_written_table(text, rows, ',', true)
}

// Applicants choose some of the text, so none of it may run as a spreadsheet's formula.
pub fn Sheet.new() -> Sheet {
  claim result.rows.size == 0

  Sheet { writer: csv.Writer.for_people(',', line_ending: :lf), rows: proof_only([]) }
}

pub fn Sheet.add(edit self, cells: List<Text>) {
  require cells.size > 0
  claim @rows == old @rows + [cells]

  spec before = @writer.pending_text()
  @writer.write_row(cells)
  @rows = proof_only(@rows + [cells])
  proof csv.written_table_grows(@writer.pending_text(), before, @rows, @rows.size - 1, @writer)
}

pub fn Sheet.into_text(take self) -> Text {
  claim has_rows(result, old @rows) and csv.is_formula_free(result)

  var writer = take @writer
  writer.take_text()
}

// Returns `cell` with each ' that a sheet would put in it.
pub fn guarded(cell: Str) -> Text {
  claim csv.reads_back_as(result, cell, true)

  var sheet = Sheet.new()
  sheet.add([cell])
  text = sheet.into_text()
  proof csv.written_table_reads_back(text, [[cell]], ',', true)
  rows = csv.rows(text, ',') catch _ { panic("a sheet reads back") }
  rows[0][0]
}
