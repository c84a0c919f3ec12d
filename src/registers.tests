import ./filings { Channel }
import ./samples { filing_at, header }
import ./separation { Area }

const row = "a.json,North,UHF,21,-5,0,10,2027-01-04"

fn problem_with(text: Str) -> Text {
  _ = parse_register(text) catch e { return e.reason }
  "none"
}

fn written(holdings: [Filing]) -> Text { reports.register(holdings, []) }

test "a register's rows are read in their given order, however its lines end" {
  (mark, end) = (each("", "\u{feff}"), each("\n", "\r\n"))
  text = "{mark}{header}{end}b.json,North,UHF,21,9,0,10,2027-01-05{end}{row}{each("", end)}"
  expect parse_register(text) == [filing_at("b.json", 9, day: 5), filing_at("a.json", -5, day: 4)]
}

test "a header alone is an empty register" { expect parse_register(header + each("", "\n")) == [] }

test "any other header is refused" {
  text = each(
    "",
    row,
    "{header},clashes_with",
    "{header},",
    "region,filings,admitted,rejected",
    header.replace("easting,northing", "northing,easting"),
    header.replace("filing", "Filing"),
    header.replace(",", ", "),
  )
  expect problem_with(text) == "the header must be {header}, on line 1"
}

test "a value that a filing couldn't have is refused with its line" {
  (from, to, column) = each(
    ("a.json", "", "filing"),
    ("a.json", ".a.json", "filing"),
    ("a.json", "a / b", "filing"),
    ("a.json", "a\u{0}", "filing"),
    ("North", "", "region"),
    ("North", "North ", "region"),
    ("UHF", "", "band"),
    ("21", "-1", "channel"),
    ("21", "'21", "channel"),
    ("-5", "0.5", "easting"),
    (",0,", ",9223372036854775808,", "northing"),
    ("10", "-1", "radius"),
    ("10", "", "radius"),
    ("01-04", "02-30", "filed"),
  )
  problem = problem_with("{header}\n\n{row.replace(from, to)}\n")
  expect problem.starts_with("{column}: ") and problem.ends_with(", on line 3")
}

test "a row that's blank, broken or repeated is refused with its line" {
  bad = each(",,,,,,,", "b.json,North", "b{row},b.json", "\"b{row}", row)
  expect problem_with("{header}\n{row}\n{bad}\n").contains("line 3")
}

test "a name is repeated even if only one of its rows guards it" {
  expect problem_with("{header}\n'={row}\n={row}\n") == `"=a.json" is listed twice, on line 3`
}

test "a cell that wouldn't carry over exactly is refused" {
  (from, to, column) = each(
    ("21", each("021", "+21", "21.0", " 21", "'021"), "channel"),
    (",0,", ",-0,", "northing"),
    ("a.json", "'007", "filing"),
  )
  expect problem_with("{header}\n{row.replace(from, to)}\n")
    == "{column}: isn't written as an audit writes it, on line 2"
}

// What CSV quotes, what a spreadsheet runs or converts, and what guards against that.
table Piece  | text: Str {
  apostrophe | "'"
  equals     | "="
  plus       | "+"
  minus      | "-"
  at         | "@"
  wide_plus  | "\u{ff0b}"
  comma      | ","
  semicolon  | ";"
  quote      | "\""
  tab        | "\t"
  line_feed  | "\n"
  carriage   | "\r"
  space      | " "
  digit      | "7"
  letter     | "é"
  word       | "true"
  order_mark | "\u{feff}"
  bad_byte   | "\u{10fea3}"
}

type Pieces = List<Piece> where 1 <= it.size <= 6

test "whatever an audit writes, the next one reads back" (
  pieces: Pieces,
  number: ChannelNumber,
  area: Area,
  filed: time.Date,
) {
  name = pieces.map(piece => piece.text).join("")
  label = Name.of(name) else "North"
  holding = Filing {
    name,
    name_bytes: system.raw_name_bytes(name),
    region: label,
    channel: Channel { band: label, number },
    area,
    filed,
  }

  expect parse_register(written([holding])) == [holding]
  expect parse_surrenders(written([holding])).keys() == [name]
}

test "a damaged register is read or refused, and never panics" (position: u16, new_byte: Ascii?) {
  var contents = copy "{header}\n{row}\n\"'=b\",{row.trim_prefix("a.json,")}\n".bytes
  at = Int(position) % contents.size
  if new_byte is some(byte) { contents[at] = byte } else { contents.truncate(at) }
  holdings = parse_register(contents.utf8_lossy()) catch Invalid(_) { return }
  expect parse_register(written(holdings)) == holdings
}

fn problem_with_surrenders(text: Str) -> Text {
  _ = parse_surrenders(text) catch e { return e.reason }
  "none"
}

test "a list of surrenders is read by its column filing, and any others are ignored" {
  text = each(
    "filing\na\n'=b\n",
    "\u{feff}filing,reason\r\na,expired\r\n\r\n'=b,\r\n",
    "note,note,,filing\n1,2,3,a\n,,,\"'=b\"",
    written([filing_at("a", 0, day: 1), filing_at("=b", 0, day: 1)]),
  )
  expect parse_surrenders(text).keys() == ["a", "=b"]
  expect parse_surrenders("filing").is_empty()
}

test "a list of surrenders has to name each holding plainly, and once" {
  expect problem_with_surrenders(each("", "a.json\n", "Filing\n"))
    == "there's no column named filing"
  expect problem_with_surrenders("filing,filing\n") == "there's more than one column named filing"
  expect problem_with_surrenders("filing\na\nb\na\n") == `"a" is listed twice, on line 4`
  expect problem_with_surrenders(each("filing\na,b\n", "reason,filing\na\n"))
    == "a row needs one cell for each column, on line 2"
  expect problem_with_surrenders("filing\n\"a\n").contains("line 2")
}
