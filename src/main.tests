// These tests run the real main on a simulated machine.
import server/scenarios {
  CommandResult, check_all_or_nothing, check_concurrent, read_file, run_command, write_file,
}
import ./samples { band_table, filing_at, form_of, header }
import ./scenes/helpers {
  command, printed, refusal, register_of, submit_form, surrendering, two_lists, two_registers,
  with_example_filings, with_national_bands, with_tool, write_register,
}

// Only this file can name main, so every scene starts here.
pub fn with_files(files: [(Str, [u8])], scene: fn()) {
  scenarios.run(main, autostart: false, files: files, scene)
}

test "an audit writes the register, the rejections and the tally" with scenarios {
  with_tool(() => {
    expect run_command(command) == printed(["3 filings: 2 admitted, 1 rejected"])
    expect read_file("out/register.csv") == """
      filing,region,band,channel,easting,northing,radius,filed
      c.json,North,UHF,21,60,0,10,2027-01-01
      a.json,North,UHF,21,0,0,10,2027-01-03

      """
    expect read_file("out/rejections.csv") == """
      filing,region,band,channel,easting,northing,radius,filed,clashes_with
      b.json,North,UHF,21,30,0,10,2027-01-02,c.json

      """
    expect read_file("out/tally.csv") == "region,filings,admitted,rejected\nNorth,3,2,1\n"
  })
}

test "bad filings are all listed, and nothing is written" with scenarios {
  with_tool(() => {
    write_file("in/d.json", "")
    write_file("in/e.json", form_of(filing_at("e", 0, day: 1)).replace("UHF", "FM"))
    expect run_command(command) == refusal(1, [
      `"d.json": must be JSON, but is empty`,
      `"e.json": the band "FM" isn't in the table of bands`,
      "2 filings can't be used, so nothing was written",
    ])
    expect read_file("out/register.csv") is none
  })
}

test "a filing with a hidden name doesn't lose its channel unnoticed" with scenarios {
  with_tool(() => {
    write_file("in/.first.json", form_of(filing_at("first", 0, day: 1)))
    expect run_command(command) == refusal(1, [
      `".first.json": is a filing, but its name begins with a dot`,
      "1 filing can't be used, so nothing was written",
    ])
    expect read_file("out/register.csv") is none
  })
}

test "with --quarter, a filing that's dated outside it is bad" with scenarios {
  with_tool(() => {
    write_file("in/d.json", form_of(filing_at("d", 0, day: 1)).replace("2027", "2017"))
    write_file("in/e.json", form_of(filing_at("e", 0, day: 1)).replace("-01-", "-04-"))
    expect run_command("{command} --quarter 2027-Q1") == refusal(1, [
      `"d.json": is dated 2017-01-01, which is outside 2027-Q1`,
      `"e.json": is dated 2027-04-01, which is outside 2027-Q1`,
      "2 filings can't be used, so nothing was written",
    ])
    expect read_file("out/register.csv") is none
    expect run_command(command) == printed(["5 filings: 2 admitted, 3 rejected"])
  })
}

test "--quarter has to name a quarter" with scenarios {
  with_tool(() => {
    refused = run_command("{command} --quarter 2027-Q5")
    expect refused.exit_code == 2 and refused.stderr.contains("must be a quarter, such as 2026-Q4")
    expect run_command("{command} --quarter 2027-Q1")
      == printed(["3 filings: 2 admitted, 1 rejected"])
  })
}

test "an audit doesn't start without its inputs" with scenarios {
  with_tool(() => {
    expect run_command("gone --bands bands.csv --out out")
      == refusal(2, [`"gone": no such file or folder`])
    expect run_command("in --bands gone --out out")
      == refusal(2, [`"gone": no such file or folder`])
    expect run_command("in --out out").exit_code == 2
    write_file("bands.csv", "{band_table}UHF,0\n")
    expect run_command(command) == refusal(2, [`--bands: the band "UHF" is listed twice`])
  })
}

test "the reports never replace anything, or land among the filings" with scenarios {
  with_tool(() => {
    write_file("out/register.csv", "last quarter")
    expect run_command(command) == refusal(3, ["can't create --out: it already exists"])
    expect read_file("out/register.csv") == "last quarter"
    expect run_command("in --bands bands.csv --out in/out")
      == refusal(2, ["--out is inside the folder of filings"])
  })
}

test "a full disk is reported" with scenarios {
  with_tool(() => {
    scenarios.set_disk_fault(:full)
    expect run_command(command) == refusal(3, ["can't create --out: the disk is full"])
  })
}

test "an audit that saves its reports succeeds, even if nobody reads the counts" with scenarios {
  with_tool(() => {
    process = scenarios.start_command(command, has_piped_output: true)
    process.close_output()
    expect process.wait_for_exit(10s) == 0
    expect process.stderr().contains("the reports are saved, but the counts can't be printed")
    expect read_file("out/tally.csv") is not none
  })
}

test "whatever fails, there are three reports or none" with scenarios {
  with_tool(() => check_all_or_nothing(command))
}

test "two audits into one folder act as if one ran after the other" with scenarios {
  with_tool(() => {
    write_file("other/z.json", form_of(filing_at("z", 0, day: 1)))
    check_concurrent(command, "other --bands bands.csv --out out", busy: ["busy"])
  })
}

test "three quarters build on each other, and none can be entered twice" with scenarios {
  with_national_bands(() => {
    submit_form("q3/ashby.json", "Midlands", 400_000, 300_000, "2026-07-01")
    submit_form("q3/brack.json", "Midlands", 440_000, 300_000, "2026-08-15")
    submit_form("q3/=isles.json", "Isles, West", -5_000, 900_000, "2026-09-30")
    expect run_command("q3 --bands bands.csv --out r3 --quarter 2026-Q3")
      == printed(["3 filings: 2 admitted, 1 rejected"])

    submit_form("q4/colne.json", "North", 370_000, 340_000, "2026-10-01")
    submit_form("q4/dunmow.json", "East", 450_001, 300_000, "2026-11-20")
    submit_form("q4/epping.json", "East", 490_000, 300_000, "2026-12-31")
    submit_form("q4/frome.json", "Midlands", 400_000, 300_000, "2026-12-01", band: "UHF")
    submit_form("q4/garry.json", "Isles, West", -5_000, 910_000, "2026-10-05")
    expect run_command("q4 --bands bands.csv --out r4 --register r3/register.csv --quarter 2026-Q4")
      == printed([
        "5 filings: 2 admitted, 3 rejected",
        "register: 2 before, 0 surrendered, 2 added, 4 now",
      ])
    expect read_file("r4/register.csv") == """
      {header}
      ashby.json,Midlands,FM,7,400000,300000,15000,2026-07-01
      "'=isles.json","Isles, West","FM","7","-5000","900000","15000","2026-09-30"
      dunmow.json,East,FM,7,450001,300000,15000,2026-11-20
      frome.json,Midlands,UHF,7,400000,300000,15000,2026-12-01

      """

    write_file("ended.csv", "filing,reason\r\n'=isles.json,expired\r\n")
    submit_form("q1/harris.json", "Isles, West", -5_000, 910_000, "2027-01-04")
    submit_form("q1/ilkley.json", "Midlands", 425_000, 300_000, "2027-01-05")
    options = "--register r4/register.csv --surrendered ended.csv --quarter 2027-Q1"
    expect run_command("q1 --bands bands.csv --out r1 {options}") == printed([
      "2 filings: 1 admitted, 1 rejected",
      "register: 4 before, 1 surrendered, 1 added, 4 now",
    ])

    expect run_command("q4 --bands bands.csv --out again --register r1/register.csv")
      == refusal(1, [
        `"dunmow.json": has the name of a holding in the register`,
        `"frome.json": has the name of a holding in the register`,
        "2 filings can't be used, so nothing was written",
      ])
  })
}

test "surrenders make a register usable again, and a backdated filing loses" with scenarios {
  with_national_bands(() => {
    write_register("old.csv", [
      "ashby.json,Midlands,FM,7,400000,300000,15000,2026-07-01",
      "brack.json,Midlands,FM,7,450000,300000,15000,2026-08-15",
      "olden.json,North,LW,1,0,0,90000,2026-09-01",
    ])
    write_file("ended.csv", "filing\nbrack.json\nolden.json\n")
    submit_form("in/backdated.json", "Midlands", 430_000, 300_000, "2016-10-02")
    submit_form("in/colne.json", "East", 460_000, 300_000, "2026-10-03")
    submit_form("in/dunmow.json", "East", 460_000, 300_000, "2026-10-04", channel: 8)
    expect run_command(surrendering) == printed([
      "3 filings: 2 admitted, 1 rejected",
      "register: 3 before, 2 surrendered, 2 added, 3 now",
    ])
  })
}

test "a clashing register is refused, and so are the rejections in its place" with scenarios {
  with_national_bands(() => {
    submit_form("in/colne.json", "East", 0, 0, "2026-10-03", band: each("LW", "FM"))
    write_register("register.csv", [
      "ashby.json,Midlands,FM,7,400000,300000,15000,2026-07-01",
      "brack.json,Midlands,FM,7,450000,300000,15000,2026-08-15",
    ])
    expect run_command("{command} --register register.csv")
      == refusal(2, [`--register register.csv: "ashby.json" and "brack.json" are too close`])

    row = "brack.json,Midlands,FM,7,440000,300000,15000,2026-08-15,ashby.json"
    write_file("rejections.csv", "{header},clashes_with\n{row}\n")
    expect run_command("{command} --register rejections.csv")
      == refusal(2, ["--register rejections.csv: the header must be {header}, on line 1"])
  })
}

test "the day before a quarter is outside it" with scenarios {
  with_national_bands(() => {
    submit_form("in/colne.json", "East", 0, 0, "2026-10-01")
    submit_form("in/early.json", "East", 0, 0, "2026-09-30", channel: 8)
    expect run_command("{command} --quarter 2026-Q4") == refusal(1, [
      `"early.json": is dated 2026-09-30, which is outside 2026-Q4`,
      "1 filing can't be used, so nothing was written",
    ])
  })
}

const ashby = "ashby.json,North,FM,7,400000,300000,15000,2026-08-01"
const isles = `"'=isles.json","Isles, West","FM","7","-5000","900000","15000","2026-09-30"`
const brack = "brack.json,South,FM,7,400000,220000,15000,2026-07-01"
const corby = "corby.json,South,UHF,7,400000,200000,15000,2026-07-02"
const dunmow = "dunmow.json,Midlands,FM,7,400000,260000,15000,2026-10-01"
const epping = "epping.json,North,FM,7,400000,350000,15000,2026-10-02"
const frome = "frome.json,South,FM,7,400000,169999,15000,2026-10-03"

fn with_regional_offices(scene: fn()) {
  with_national_bands(() => {
    write_register("north.csv", [ashby, isles])
    write_register("south.csv", [brack, corby])
    submit_form("in/dunmow.json", "Midlands", 400_000, 260_000, "2026-10-01")
    submit_form("in/epping.json", "North", 400_000, 350_000, "2026-10-02")
    submit_form("in/frome.json", "South", 400_000, 169_999, "2026-10-03")
    scene()
  })
}

test "the offices' holdings are listed file by file, in the order given" with scenarios {
  with_regional_offices(() => {
    write_register("west.csv", [])
    reversed = "{command} --register south.csv --register north.csv --register west.csv"
    (line, rows, in_the_way) = each(
      (two_registers, [ashby, isles, brack, corby, frome], "ashby.json / brack.json"),
      (reversed, [brack, corby, ashby, isles, frome], "brack.json / ashby.json"),
    )
    expect run_command(line) == printed([
      "3 filings: 1 admitted, 2 rejected",
      "register: 4 before, 0 surrendered, 1 added, 5 now",
    ])
    expect read_file("out/register.csv") == register_of(rows)
    expect read_file("out/rejections.csv")
      == "{header},clashes_with\n{dunmow},{in_the_way}\n{epping},ashby.json\n"
  })
}

test "each office sends its own surrenders, and none may be sent twice" with scenarios {
  with_regional_offices(() => {
    write_file("a.csv", "filing\ncorby.json\n")
    write_file("b.csv", "reason,filing\r\nexpired,ashby.json\r\n")
    write_file("c.csv", "filing\nbrack.json\ncorby.json\n")
    expect run_command("{two_registers} --surrendered a.csv --surrendered c.csv")
      == refusal(2, [`--surrendered a.csv and c.csv: "corby.json" is listed twice`])
    expect run_command(two_lists) == printed([
      "3 filings: 2 admitted, 1 rejected",
      "register: 4 before, 2 surrendered, 2 added, 4 now",
    ])
    expect read_file("out/register.csv") == register_of([isles, brack, epping, frome])
  })
}

test "the first office's names are taken, and a faulty office is named" with scenarios {
  with_regional_offices(() => {
    submit_form("late/ashby.json", "North", 0, 0, "2026-11-01", channel: 9)
    expect run_command("late --bands bands.csv --out out --register north.csv --register south.csv")
      == refusal(1, [
        `"ashby.json": has the name of a holding in the register`,
        "1 filing can't be used, so nothing was written",
      ])

    write_register("east.csv", ["garry.json,East,FM,9,600000,300000,-1,2026-07-01"])
    expect run_command("{command} --register north.csv --register east.csv --register south.csv")
      == refusal(2, ["--register east.csv: radius: must be at least 0, on line 2"])
  })
}

test "an option that takes one value can't be given twice, even with the same" with scenarios {
  with_example_filings(() => {
    write_file("other.csv", "band,coordination_distance\nFM,20\nUHF,8000\n")
    (option, value) = each(
      ("--bands", each("bands.csv", "other.csv")),
      ("--out", each("out", "other")),
      ("--quarter", each("2026-Q4", "2027-Q1")),
    )
    (line, repeat) = ("{command} --quarter 2026-Q4", option + each(" ", "=") + value)
    refused = run_command(each("{line} {repeat}", "{repeat} {line}"))
    expect refused.exit_code == 2 and refused.stdout == ""
    expect refused.stderr.contains("{option} was given twice")
    expect read_file("out/register.csv") is none and read_file("other/register.csv") is none
  })
}

test "a second folder of filings is refused, and a second register isn't" with scenarios {
  with_example_filings(() => {
    expect run_command(each("in {command}", "{command} in", "{command} -- in")).exit_code == 2
    write_register("north.csv", ["elgin.json,North,FM,7,320000,860000,15000,2026-07-01"])
    write_register("south.csv", ["frome.json,South,UHF,21,480000,250000,15000,2026-07-02"])
    expect run_command("{two_registers} --quarter 2026-Q4") == printed([
      "4 filings: 2 admitted, 2 rejected",
      "register: 2 before, 0 surrendered, 2 added, 4 now",
    ])
  })
}

test "a thousands separator can't shrink a distance, but a spare column is allowed" with scenarios {
  with_example_filings(() => {
    columns = "band,coordination_distance,note"
    write_file("bands.csv", "{columns}\nUHF,8000,agreed in 2019\nFM,20,000\n")
    expect run_command(command) == refusal(2, [
      `--bands: the distance of the band "FM" seems to have a thousands separator, on line 3`,
    ])
    expect read_file("out/register.csv") is none

    write_file("bands.csv", "{columns}\nFM,20000,100\nUHF,500,2019\n")
    expect run_command(command) == printed(["4 filings: 3 admitted, 1 rejected"])
  })
}

test "a hidden filing with a mistake in it is bad, and other hidden files aren't" with scenarios {
  with_example_filings(() => {
    write_file("in/.DS_Store", "Bud1\n")
    write_file("in/._ashby.json", "Mac OS X\n")
    write_file("in/.sync.json", `{"version": 2}`)
    expect run_command("in --bands bands.csv --out first")
      == printed(["4 filings: 3 admitted, 1 rejected"])

    scenarios.remove_file("in/ashby.json")
    submit_form("in/.ashby.json", "Midlands", 400_000, 300_000, "2026-10-02", band: "fm")
    expect run_command(command) == refusal(1, [
      `".ashby.json": looks like a filing, but its name begins with a dot`,
      "1 filing can't be used, so nothing was written",
    ])
    expect read_file("out/register.csv") is none
  })
}

test "a planned network of 40 sites, numbered row by row, keeps 6 of them" with scenarios {
  with_national_bands(() => {
    write_file("bands.csv", "band,coordination_distance\nFM,1000\n")
    for i in 0..40 {
      (easting, northing) = (i % 8 * 1_000, i / 8 * 1_000)
      submit_form("in/{i.zero_pad(5)}.json", "N", easting, northing, "2026-10-01", radius: 700)
    }

    expect run_command(command) == printed(["40 filings: 6 admitted, 34 rejected"])
  })
}
