// Reads an earlier audit's register, and the list of licences that have ended since.
import csv
import json
import system
import time
import ./entries { is_hidden }
import ./filings { ChannelNumber, Filing, Name }
import ./inputs { Invalid }
import ./reports { filing_columns }
import ./separation { Metres }
import ./sheets

// A slash would also make `clashes_with` ambiguous.
type FilingName = Text where is_filing_name(it), "isn't a name that a filing could have"

fn is_filing_name(name: Str) -> Bool {
  bytes = system.encode_file_name(name) else return false
  system.FileName.of(bytes) is not none and not is_hidden(name)
}

data Row is csv.Csv {
  filing: FilingName,
  region: Name,
  band: Name,
  channel: ChannelNumber,
  easting: Int,
  northing: Int,
  radius: Metres,
  filed: time.Date,
}

// Returns the holdings in their given order. They aren't checked against the table of bands.
pub fn parse_register(text: Str) -> List<Filing> {
  claim if succeeds { result.all_distinct(holding => holding.name) }

  // Each row after the header is one holding, in order.
  spec rows = csv.table_of(csv.without_bom(text, true), ',')
  claim if succeeds {
    rows.size == result.size + 1
      and every place, holding in result { is_read_from(holding, rows[place + 1]) }
  }

  var reader = csv.named_reader(text, ',', filing_columns.size) catch _ { fail wrong_header() }
  if reader.names != filing_columns { fail wrong_header() }

  proof csv.table_splits_at_first_record(reader.names, csv.without_bom(text, true), ',')
  var holdings = List<Filing>(), names = Set<Text>()
  while next_row(edit reader) {
    invariant every holding in holdings { names.has(holding.name) }
    invariant csv.table_of(reader.remaining(), ',') == rows[holdings.size + 1..]

    holding = read_holding(reader)
    prove is_read_from(holding, rows[holdings.size + 1])
    add_once(edit names, holding.name, reader.line)
    holdings.push(holding)
  }

  holdings
}

// The holding's row in a report has these cells, once their guards are taken off or as they are.
spec fn is_read_from(holding: Filing, cells: [List<u8>]) -> Bool {
  cells.size == filing_columns.size and every column, cell in reports.row_for(holding) {
    cells[column] == cell or csv.reads_back_as(cells[column], cell, true)
  }
}

// Returns the names in the column `filing`.
pub fn parse_surrenders(text: Str) -> Set<Text> {
  // A named reader would refuse two columns with one name, even if both are ignored.
  var reader = csv.reader(text, ',')
  _ = next_row(edit reader)
  header = copy reader.row
  column = header.find("filing") else fail Invalid { reason: "there's no column named filing" }
  if header.count(name => name == "filing") > 1 {
    fail Invalid { reason: "there's more than one column named filing" }
  }

  var names = Set<Text>()
  while next_row(edit reader) {
    // A name with a comma and no quotes could otherwise surrender another holding.
    if reader.row.size != header.size {
      fail Invalid { reason: "a row needs one cell for each column, on line {reader.line}" }
    }

    add_once(edit names, csv.unescape_formula(reader.row[column]), reader.line)
  }

  names
}

fn add_once(edit names: Set<Text>, name: Str, line: Size) {
  if names.has(name) {
    fail Invalid { reason: "{json.quote(name)} is listed twice, on line {line}" }
  }

  names.add(name)
}

fn wrong_header() -> Invalid {
  Invalid { reason: "the header must be {filing_columns.join(",")}, on line 1" }
}

fn next_row(edit reader: csv.Reader) -> Bool {
  reader.next() catch e { fail Invalid { reason: "{e}" } }
}

fn read_holding(reader: csv.Reader) -> Filing {
  // The holding is written as the cells that it was read from, and no ' in them is lost.
  claim if succeeds {
    every column, cell in reports.row_for(result) {
      reader.row[column] == cell or reader.row[column] == sheets.guarded(cell)
    }
  }

  claim if succeeds {
    every column, cell in reports.row_for(result) {
      reader.row[column] == cell or csv.reads_back_as(reader.row[column], cell, true)
    }
  }

  row = reader.decode<Row>(csv.RecordOptions { unescape_formulas: true }) catch e {
    fail Invalid { reason: "{e}" }
  }

  Row { filing, region, band, channel, easting, northing, radius, filed } = take row
  holding = Filing.new(filing, region, band, channel, easting, northing, radius, filed)

  // The reader also accepts spellings such as 007 and '007, which the new register would change.
  for column, cell in reports.cells_of(holding) {
    given = reader.row[column]
    if given != cell and given != sheets.guarded(cell) {
      name = filing_columns[column]
      fail Invalid { reason: "{name}: isn't written as an audit writes it, on line {reader.line}" }
    }
  }

  holding
}
