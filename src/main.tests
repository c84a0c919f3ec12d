// These tests run the real main on a simulated machine. Those here are of a plain audit, the
// command line and the table of bands. Each other subject has a file in scenes/.
import server/scenarios { read_file, run_command, write_file }
import ./samples { band_table, header }
import ./scenes/helpers {
  command, printed, refusal, submit_form, two_registers, with_example_filings, with_national_bands,
  with_tool, write_register,
}

// Only this file can name main, so every scene starts here.
pub fn with_files(files: [(Str, [u8])], scene: fn()) {
  scenarios.run(main, autostart: false, files: files, scene)
}

test "an audit writes the register, the rejections and the tally" with scenarios {
  with_tool(() => {
    expect run_command(command) == printed(["3 filings: 2 admitted, 1 rejected"])
    expect read_file("out/register.csv") == """
      filing,region,band,channel,easting,northing,radius,filed
      c.json,North,UHF,21,60,0,10,2027-01-01
      a.json,North,UHF,21,0,0,10,2027-01-03

      """
    expect read_file("out/rejections.csv") == """
      filing,region,band,channel,easting,northing,radius,filed,clashes_with
      b.json,North,UHF,21,30,0,10,2027-01-02,c.json

      """
    expect read_file("out/tally.csv") == "region,filings,admitted,rejected\nNorth,3,2,1\n"
  })
}

test "with no filings, each report is just its header" with scenarios {
  with_national_bands(() => {
    write_file("in/.keep", "")
    expect run_command(command) == printed(["0 filings: 0 admitted, 0 rejected"])
    expect read_file("out/register.csv") == "{header}\n"
    expect read_file("out/rejections.csv") == "{header},clashes_with\n"
    expect read_file("out/tally.csv") == "region,filings,admitted,rejected\n"
  })
}

test "a capital letter wins a tie, and the loser then blocks nobody" with scenarios {
  with_national_bands(() => {
    submit_form("in/B.json", "North", 400_000, 0, "2026-10-01")
    submit_form("in/a.json", "North", 440_000, 0, "2026-10-01")
    submit_form("in/c.json", "North", 480_000, 0, "2026-10-01")
    expect run_command(command) == printed(["3 filings: 2 admitted, 1 rejected"])
    expect read_file("out/rejections.csv")
      == "{header},clashes_with\na.json,North,FM,7,440000,0,15000,2026-10-01,B.json\n"
  })
}

test "one metre decides between the largest areas at the two ends of the grid" with scenarios {
  with_national_bands(() => {
    write_file("bands.csv", "\u{feff}coordination_distance,band\r\n1,FM\r\n")
    (west, east, radius) = (Int.min_value(), Int.max_value(), Int.max_value())
    submit_form("in/a.json", "North", west, 0, "2026-10-01", channel: 1, radius: radius)
    submit_form("in/b.json", "North", east, 0, "2026-10-01", channel: 1, radius: radius)
    submit_form("in/c.json", "North", west, 0, "2026-10-01", channel: 2, radius: radius)
    submit_form("in/d.json", "North", east, 1, "2026-10-01", channel: 2, radius: radius)
    expect run_command(command) == printed(["4 filings: 3 admitted, 1 rejected"])
  })
}

test "a planned network of 40 sites, numbered row by row, keeps 6 of them" with scenarios {
  with_national_bands(() => {
    write_file("bands.csv", "band,coordination_distance\nFM,1000\n")
    for i in 0..40 {
      (easting, northing) = (i % 8 * 1_000, i / 8 * 1_000)
      submit_form("in/{i.zero_pad(5)}.json", "N", easting, northing, "2026-10-01", radius: 700)
    }

    expect run_command(command) == printed(["40 filings: 6 admitted, 34 rejected"])
  })
}

test "an audit doesn't start without its inputs" with scenarios {
  with_tool(() => {
    expect run_command("gone --bands bands.csv --out out")
      == refusal(2, [`"gone": no such file or folder`])
    expect run_command("in --bands gone --out out")
      == refusal(2, [`"gone": no such file or folder`])
    expect run_command("in --out out").exit_code == 2
    write_file("bands.csv", "{band_table}UHF,0\n")
    expect run_command(command) == refusal(2, [`--bands: the band "UHF" is listed twice`])
  })
}

test "an option that takes one value can't be given twice, even with the same" with scenarios {
  with_example_filings(() => {
    write_file("other.csv", "band,coordination_distance\nFM,20\nUHF,8000\n")
    (option, value) = each(
      ("--bands", each("bands.csv", "other.csv")),
      ("--out", each("out", "other")),
      ("--quarter", each("2026-Q4", "2027-Q1")),
    )
    (line, repeat) = ("{command} --quarter 2026-Q4", option + each(" ", "=") + value)
    refused = run_command(each("{line} {repeat}", "{repeat} {line}"))
    expect refused.exit_code == 2 and refused.stdout == ""
    expect refused.stderr.contains("{option} was given twice")
    expect read_file("out/register.csv") is none and read_file("other/register.csv") is none
  })
}

test "a second folder of filings is refused, and a second register isn't" with scenarios {
  with_example_filings(() => {
    expect run_command(each("in {command}", "{command} in", "{command} -- in")).exit_code == 2
    write_register("north.csv", ["elgin.json,North,FM,7,320000,860000,15000,2026-07-01"])
    write_register("south.csv", ["frome.json,South,UHF,21,480000,250000,15000,2026-07-02"])
    expect run_command("{two_registers} --quarter 2026-Q4") == printed([
      "4 filings: 2 admitted, 2 rejected",
      "register: 2 before, 0 surrendered, 2 added, 4 now",
    ])
  })
}

test "a thousands separator can't shrink a distance, but a spare column is allowed" with scenarios {
  with_example_filings(() => {
    columns = "band,coordination_distance,note"
    write_file("bands.csv", "{columns}\nUHF,8000,agreed in 2019\nFM,20,000\n")
    expect run_command(command) == refusal(2, [
      `--bands: the distance of the band "FM" seems to have a thousands separator, on line 3`,
    ])
    expect read_file("out/register.csv") is none

    write_file("bands.csv", "{columns}\nFM,20000,100\nUHF,500,2019\n")
    expect run_command(command) == printed(["4 filings: 3 admitted, 1 rejected"])
  })
}
