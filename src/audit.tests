import system { FakeDisk }
import ./band_tables
import ./model { Draft, admit_one_by_one, filings_from, standing_from }
import ./samples { band_table, filing_at, form_of }

with Fs, Disk, FileInfo, FileControl = FakeDisk.new()

fn save_filings(filings: [Filing]) {
  io.make_folders("in")
  for filing in filings { io.save("in/{filing.name}", form_of(filing)) }
}

fn audit(holdings: [Filing] = []) -> List<Decision> {
  audit_folder("in", band_tables.parse_bands(band_table), Standing { holdings }, none)
}

test "a folder's audit is what date order would give" (drafts: List<Draft>, granted: List<Draft>) {
  (filings, standing) = (filings_from(drafts), standing_from(granted))
  save_filings(filings)
  expect audit(standing) == admit_one_by_one(filings, standing)
}

test "whatever the workers' order or the disk does, an audit is right or it fails" {
  filings = List.filled_by(5, i => filing_at("f{i}", 20 * i, day: 5 - i))
  save_filings(filings)
  decisions = simulate(() => audit()) catch _ { return }
  expect decisions == admit_one_by_one(filings)
}

// The test above would pass if audits failed whenever the workers took an unusual order.
test "with a sound disk, an audit succeeds in any order of the workers" {
  filings = List.filled_by(5, i => filing_at("f{i}", 20 * i, day: 5 - i))
  save_filings(filings)
  expect simulate(only: [], () => audit()) == admit_one_by_one(filings)
}

test "the last check notices a filing that's lost, repeated or from nowhere" {
  [a, b, c] = admit_one_by_one(["a", "b", "c"].map(name => filing_at(name, 0, day: 1)))
    else panic("three decisions")
  expect decides_each_once([b, a], ["a", "b"])
  expect not decides_each_once([a], ["a", "b"])
  expect not decides_each_once([a, a], ["a", "b"])
  expect not decides_each_once([a, a], ["a", "a"])
  expect not decides_each_once([a, c], ["a", "b"])
}

// The first name of each pair wins. It wouldn't if the comment's way of comparing them were used.
fn tied_names() -> ([u8], [u8]) {
  each(
    ("B".bytes, "a".bytes),                 // ignoring case
    ("z".bytes, "é".bytes),                 // ignoring accents, or with signed bytes
    ("e\u{301}z".bytes, "é".bytes),         // after normalizing
    ("\u{ff21}".bytes, "\u{1f4fb}".bytes),  // as UTF-16
    ("10".bytes, "9".bytes),                // as numbers
    ("a-1.json".bytes, "a.json".bytes),     // without the extension
    (latin_1_pound[..], "é".bytes),         // with the byte that isn't UTF-8 escaped
  )
}

const latin_1_pound: [u8; 1] = [0xa3]

test "a tie goes to the file name that sorts first, byte by byte" {
  (first, second) = tied_names()
  (winner, loser) = (system.decode_file_name(first), system.decode_file_name(second))
  save_filings([filing_at(winner, 0, day: 1), filing_at(loser, 0, day: 1)])
  decisions = audit()
  expect decisions.map(decision => copy decision.filing.name) == [winner, loser]
  expect decisions[0].is_admitted() and decisions[1].clashes == [winner]
}

// The parts of names by which a program might take a file for a backup, a draft or something else.
table NamePart | text: Str {
  dot          | "."
  underscore   | "_"
  tilde        | "~"
  hash         | "#"
  dash         | "-"
  space        | " "
  letter       | "a"
  json         | ".json"
  backup       | ".bak"
  temporary    | ".tmp"
}

type NameParts = List<NamePart> where 1 <= it.size <= 4

test "whatever a filing is called, it's decided or the audit fails and names it" (
  parts: NameParts,
) {
  name = parts.map(part => part.text).join("")
  if name is "." | ".." { return }  // No file can have these names.

  filings = [filing_at(name, 0, day: 1), filing_at("later", 0, day: 2)]
  save_filings(filings)
  decisions = audit() catch BadFilings(bad) {
    expect name.starts_with(".") and bad.all.map(filing => copy filing.name) == [name]
    return
  }

  expect decisions == admit_one_by_one(filings)
}

test "a hidden file that can't be read might be a filing, so it isn't skipped" {
  save_filings([filing_at(".private", 0, day: 1)])
  Fs.denied = ["in/.private"]
  _ = audit() catch BadFilings(bad) {
    expect bad.all == [BadFiling { name: ".private", reason: "access is denied" }]
    return
  }

  panic("the audit should have failed")
}

test "every bad filing is reported, and hidden files that aren't filings are skipped" {
  save_filings([filing_at("good", 0, day: 1), filing_at("private", 0, day: 1)])
  io.save("in/.DS_Store", "")
  io.save("in/empty", "\{}")
  io.make_folders("in/more")
  Fs.denied = ["in/private"]

  _ = audit() catch BadFilings(bad) {
    expect bad.all.map(filing => "{filing.name}: {filing.reason}")
      == [`empty: "region": is needed`, "more: isn't a file", "private: access is denied"]
    return
  }

  panic("the audit should have failed")
}

// The names of the bad filings, in a folder with just this hidden file.
fn bad_names_with_hidden(contents: Str) -> List<Text> {
  io.make_folders("in")
  io.save("in/.hidden", contents)
  _ = audit() catch BadFilings(bad) { return bad.all.map(filing => copy filing.name) }
  []
}

table Key  | spelling: Str | is_of_a_filing: Bool = true {
  region   | "region"
  band     | "band"
  channel  | "channel"
  easting  | "easting"
  northing | "northing"
  radius   | "radius"
  filed    | "filed"
  escaped  | `\u0062and`
  other    | "version"     | false
  similar  | "bands"       | false
  capital  | "Band"        | false
}

type Value = null | number | huge | word | half_a_pair | field_name | inner_filing | deep_list

fn Value.text(self) -> Text {
  match self {
    :null => "null"
    :number => "-7.5"
    :huge => "1e999"
    :word => `"fm"`
    :half_a_pair => `"\ud800"`
    :field_name => `"band"`
    :inner_filing => form_of(filing_at("inner", 0, day: 1))
    :deep_list => "[".repeat(200) + "]".repeat(200)
  }
}

type Members = List<(Key, Value)> where it.size <= 4

fn object_of(members: Members) -> Text {
  "\{" + members.map(((key, value)) => "\"{key.spelling}\": {value.text()}").join(", ") + "}"
}

// A key may be repeated, too.
test "a hidden object is bad exactly if it has a filing's field, whatever the values" (
  members: Members,
) {
  bad = bad_names_with_hidden(each("", " \n", "\u{feff}") + object_of(members))
  if members.any(((key, _)) => key.is_of_a_filing) {
    expect bad == [".hidden"]
  } else {
    expect bad.is_empty()
  }
}

test "any one of a filing's fields is enough to make a hidden object bad" {
  (key, value) = (each(Key.all), each(Value.all))
  expect bad_names_with_hidden(object_of([(key, value)])).has(".hidden") == key.is_of_a_filing
}

test "a hidden file that isn't a JSON object is skipped" {
  form = form_of(filing_at("f", 0, day: 1))
  contents = each("", `"band"`, "[{form}]", form + form, form.replace("}", ""), "// note\n{form}")
  expect bad_names_with_hidden(contents).is_empty()
}
