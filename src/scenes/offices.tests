// The owner's worked examples of regional offices, each with its own register and surrenders.
import server/scenarios { read_file, run_command, write_file }
import ../samples { header }
import ./helpers {
  command, printed, refusal, register_of, run_changing_nothing, submit_form, two_lists,
  two_registers, with_national_bands, write_register,
}

const ashby = "ashby.json,North,FM,7,400000,300000,15000,2026-08-01"
const isles = `"'=isles.json","Isles, West","FM","7","-5000","900000","15000","2026-09-30"`
const brack = "brack.json,South,FM,7,400000,220000,15000,2026-07-01"
const corby = "corby.json,South,UHF,7,400000,200000,15000,2026-07-02"
const dunmow = "dunmow.json,Midlands,FM,7,400000,260000,15000,2026-10-01"
const epping = "epping.json,North,FM,7,400000,350000,15000,2026-10-02"
const frome = "frome.json,South,FM,7,400000,169999,15000,2026-10-03"

fn with_regional_offices(scene: fn()) {
  with_national_bands(() => {
    write_register("north.csv", [ashby, isles])
    write_register("south.csv", [brack, corby])
    submit_form("in/dunmow.json", "Midlands", 400_000, 260_000, "2026-10-01")
    submit_form("in/epping.json", "North", 400_000, 350_000, "2026-10-02")
    submit_form("in/frome.json", "South", 400_000, 169_999, "2026-10-03")
    scene()
  })
}

test "the offices' holdings are listed file by file, in the order given" with scenarios {
  with_regional_offices(() => {
    write_register("west.csv", [])
    reversed = "{command} --register south.csv --register north.csv --register west.csv"
    (line, rows, in_the_way) = each(
      (two_registers, [ashby, isles, brack, corby, frome], "ashby.json / brack.json"),
      (reversed, [brack, corby, ashby, isles, frome], "brack.json / ashby.json"),
    )
    expect run_command(line) == printed([
      "3 filings: 1 admitted, 2 rejected",
      "register: 4 before, 0 surrendered, 1 added, 5 now",
    ])
    expect read_file("out/register.csv") == register_of(rows)
    expect read_file("out/rejections.csv")
      == "{header},clashes_with\n{dunmow},{in_the_way}\n{epping},ashby.json\n"
  })
}

test "each office sends its own surrenders, and none may be sent twice" with scenarios {
  with_regional_offices(() => {
    write_file("a.csv", "filing\ncorby.json\n")
    write_file("b.csv", "reason,filing\r\nexpired,ashby.json\r\n")
    write_file("c.csv", "filing\nbrack.json\ncorby.json\n")
    expect run_command("{two_registers} --surrendered a.csv --surrendered c.csv")
      == refusal(2, [`--surrendered a.csv and c.csv: "corby.json" is listed twice`])
    expect run_command(two_lists) == printed([
      "3 filings: 2 admitted, 1 rejected",
      "register: 4 before, 2 surrendered, 2 added, 4 now",
    ])
    expect read_file("out/register.csv") == register_of([isles, brack, epping, frome])
  })
}

test "the first office's names are taken, and a faulty office is named" with scenarios {
  with_regional_offices(() => {
    submit_form("late/ashby.json", "North", 0, 0, "2026-11-01", channel: 9)
    expect run_command("late --bands bands.csv --out out --register north.csv --register south.csv")
      == refusal(1, [
        `"ashby.json": has the name of a holding in the register`,
        "1 filing can't be used, so nothing was written",
      ])

    write_register("east.csv", ["garry.json,East,FM,9,600000,300000,-1,2026-07-01"])
    expect run_command("{command} --register north.csv --register east.csv --register south.csv")
      == refusal(2, ["--register east.csv: radius: must be at least 0, on line 2"])
  })
}

test "a surrender settles a clash between two offices, but not a shared name" with scenarios {
  with_national_bands(() => {
    write_register("north.csv", ["ashby.json,North,FM,7,400000,300000,15000,2026-07-01"])
    write_register("south.csv", ["brack.json,South,FM,7,400000,250000,15000,2026-07-02"])
    submit_form("in/colne.json", "North", 400_000, 340_000, "2026-10-01")
    submit_form("in/dunmow.json", "South", 400_000, 210_000, "2026-10-01")
    submit_form("in/epping.json", "North", 430_000, 260_000, "2026-10-02")
    expect run_changing_nothing(two_registers) == refusal(2, [
      `--register north.csv and south.csv: "ashby.json" and "brack.json" are too close`,
    ])

    write_file("ended.csv", "filing\nashby.json\n")
    expect run_command("{two_registers} --surrendered ended.csv") == printed([
      "3 filings: 1 admitted, 2 rejected",
      "register: 2 before, 1 surrendered, 1 added, 2 now",
    ])

    write_register("west.csv", ["ashby.json,West,UHF,21,100000,100000,5000,2026-08-01"])
    options = "--register north.csv --register west.csv --surrendered ended.csv"
    expect run_changing_nothing("in --bands bands.csv --out again {options}")
      == refusal(2, [`--register north.csv and west.csv: "ashby.json" is listed twice`])
  })
}
