// What the tests of the whole command share: the files that they start from, and what they expect.
import time
import server/scenarios { CommandResult, run_command, write_file }
import ../filings { Channel, ChannelNumber, Filing }
import ../main { with_files }
import ../samples { band_table, filing_at, form_of, header }
import ../separation { Area, Metres, Site }

pub const command = "in --bands bands.csv --out out"
pub const two_registers = "{command} --register north.csv --register south.csv"
pub const two_lists = "{two_registers} --surrendered a.csv --surrendered b.csv"

// These two rows of a register are on one channel, and just far enough apart.
pub const northern = "n,North,UHF,1,0,31,10,2026-10-01"
pub const southern = "s,South,UHF,1,0,0,10,2026-10-01"

// Each of the three filings clashes with the next, and their dates run against their names.
pub fn with_tool(scene: fn()) {
  a = form_of(filing_at("a", 0, day: 3))
  b = form_of(filing_at("b", 30, day: 2))
  c = form_of(filing_at("c", 60, day: 1))
  with_files(
    [("bands.csv", band_table), ("in/a.json", a), ("in/b.json", b), ("in/c.json", c)],
    scene,
  )
}

// The owner's worked examples share this table of bands, and start with no filings.
pub fn with_national_bands(scene: fn()) {
  with_files([("bands.csv", "band,coordination_distance\nFM,20000\nUHF,8000\n")], scene)
}

// On these, the right answer is 3 admitted, with brack.json rejected.
pub fn with_example_filings(scene: fn()) {
  with_national_bands(() => {
    submit_form("in/ashby.json", "Midlands", 400_000, 300_000, "2026-10-02")
    submit_form("in/brack.json", "Midlands", 440_000, 300_000, "2026-10-09")
    submit_form("in/colne.json", "East", 480_000, 300_000, "2026-11-20")
    submit_form("in/dunmow.json", "East", 480_000, 300_000, "2026-12-01", "UHF", 21, radius: 30_000)
    scene()
  })
}

pub fn submit_form(
  path: Str,
  region: Str,
  easting: Int,
  northing: Int,
  filed: Str,
  band: Str = "FM",
  channel: ChannelNumber = 7,
  radius: Metres = 15_000,
) {
  filing = Filing {
    name: path,
    name_bytes: copy path.bytes,
    region,
    channel: Channel { band, number: channel },
    area: Area { site: Site { easting, northing }, radius },
    filed: time.Date.read(filed) else panic("a real date"),
  }

  write_file(path, form_of(filing))
}

// The text of a register with these rows.
pub fn register_of(rows: [Str]) -> Text { "{header}\n" + rows.map(row => "{row}\n").join("") }

pub fn write_register(path: Str, rows: [Str]) { write_file(path, register_of(rows)) }

// Runs a command that has to leave every file and folder as it was.
pub fn run_changing_nothing(line: Str) -> CommandResult {
  before = disk_contents()
  ended = run_command(line)
  expect disk_contents() == before
  ended
}

fn disk_contents() -> (Map<Text, List<u8>>, Map<Text, Bool>) {
  scenarios.main_host().edit_disk(disk => (copy disk.files, copy disk.folders))
}

pub fn printed(lines: [Str]) -> CommandResult { CommandResult { stdout: lines.join("\n") + "\n" } }

pub fn refusal(exit_code: Int, messages: [Str]) -> CommandResult {
  CommandResult { exit_code, stderr: messages.map(message => "filing-audit: {message}\n").join("") }
}
