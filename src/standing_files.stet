// Reads the registers and the lists of surrenders, and joins them into the standing holdings.
import cli
import io
import ./filings { Bands, Filing }
import ./inputs { Invalid }
import ./registers
import ./rules { has_no_clash }
import ./sources { Sources }
import ./standing { Standing }

// The holdings are the rows that have been read, split by whether a list has their name. No name is
// in two rows or two lists, and each listed one is in a row.
pub spec fn is_as_read(standing: Standing) -> Bool {
  rows = rows_read()
  rows.all_distinct(holding => holding.name)
    and standing.holdings.all_distinct(holding => holding.name)
    and standing.holdings == rows.filter(holding => lists_with(holding.name) == 0)
    and standing.surrendered == rows.filter(holding => lists_with(holding.name) > 0)
    and every name: Text {
      lists_with(name) == 0 or (lists_with(name) == 1 and standing.lists(name))
    }
}

// The rows of the registers that have been read so far, file by file.
spec fn rows_read() -> [Filing] {
  registers.parse_register.calls.flat_map(call => call.result else [])
}

// How many of the lists of surrenders that have been read so far have this name.
spec fn lists_with(name: Text) -> Int {
  registers.parse_surrenders.calls.count(call => call.result is some(names) and names.has(name))
}

// The registers are checked together, since their holdings end up in one.
pub fn read_standing(
  register_files: [cli.File],
  surrender_files: [cli.File],
  bands: Bands,
) -> Standing {
  claim if succeeds { is_as_read(result) and has_no_clash(result.holdings, bands) }

  // No file is left out, or taken for the other kind.
  claim if succeeds { has_parsed(register_files.size, surrender_files.size) }
  claim before read_files(kind, files) {
    files == if kind is :register { register_files } else { surrender_files }
  }

  (rows, held) = read_files(:register, register_files)
  (_, ended) = read_files(:surrenders, surrender_files)
  standing = Standing.of(rows, ended.names()) catch e {
    fail Invalid { reason: ended.about_holdings(e.names, e.reason) }
  }

  standing.check(bands) catch e {
    fail Invalid { reason: held.about_holdings(e.names, e.reason) }
  }

  standing
}

// This many registers and lists of surrenders have been parsed so far, and none was refused.
pub spec fn has_parsed(register_count: Int, list_count: Int) -> Bool {
  registers.parse_register.calls.size == register_count
    and registers.parse_surrenders.calls.size == list_count
    and registers.parse_register never failed
    and registers.parse_surrenders never failed
}

table Kind   | option: Str {
  register   | "--register"
  surrenders | "--surrendered"
}

// Reads the files of one option. Returns their holdings, in order, and the file that each name came
// from. A list of surrenders has names alone.
fn read_files(kind: Kind, files: [cli.File]) -> (List<Filing>, Sources) {
  claim if succeeds { is_from_files(result.0, result.1, kind, files.size) }

  // Each file is read in its turn, and its own text is parsed.
  claim before io.read_text(path, _) { path == files[parse_file.calls.size].path() }
  claim before registers.parse_register(text) { was_just_read(text) }
  claim before registers.parse_surrenders(text) { was_just_read(text) }

  var rows = List<Filing>(), sources = Sources.new(kind.option)
  for done, file in files {
    invariant parse_file.calls.size == done and is_from_files(rows, sources, kind, done)

    (holdings, names) = parse_file(kind, read_input(file)) catch e {
      fail Invalid { reason: sources.about_files([file.text()], e.reason) }
    }

    sources.add(file.text(), names)
    rows.append(holdings)
  }

  (rows, sources)
}

// `rows` and `sources` are what was found in the first `count` files.
spec fn is_from_files(rows: [Filing], sources: Sources, kind: Kind, count: Int) -> Bool {
  rows == rows_read() and match kind {
    :register => has_parsed(count, 0)
      and rows.all_distinct(holding => holding.name)
      and every holding in rows { sources.origins.has(holding.name) }
    :surrenders => has_parsed(0, count) and every name: Text {
      lists_with(name) == if sources.origins.has(name) { 1 } else { 0 }
    }
  }
}

spec fn was_just_read(text: Str) -> Bool {
  last io.read_text returned contents and contents == text
}

fn parse_file(kind: Kind, text: Str) -> (List<Filing>, List<Text>) {
  match kind {
    :register => {
      holdings = registers.parse_register(text)
      names = holdings.map(holding => copy holding.name)
      (holdings, names)
    }
    :surrenders => ([], registers.parse_surrenders(text).keys())
  }
}

// An io.Error tidies and escapes its path, so the caller names the file as it was given.
fn read_input(file: cli.File) -> Text {
  io.read_text(file.path(), inputs.max_file_bytes) catch e { fail Invalid { reason: "{e.reason}" } }
}
