// Audits that start from one or more earlier registers.
import server/scenarios { read_file, run_command, write_file }
import ../model { Draft, filings_from }
import ../samples { filing_at, form_of, header }
import ./helpers {
  command, northern, printed, refusal, register_of, southern, submit_form, two_registers,
  with_national_bands, with_tool, write_register,
}

test "standing holdings beat earlier filings, and lead the new register" with scenarios {
  with_tool(() => {
    // An audit puts a row in quotes if it has a minus sign.
    z = `"z","South","UHF","21","-1","0","10","2027-02-02"`
    y = "y,South,UHF,21,30,0,10,2027-02-01"
    write_register("old.csv", [z, y])
    write_file("in/d.json", form_of(filing_at("d", 61, day: 4)))
    expect run_command("{command} --register old.csv") == printed([
      "4 filings: 1 admitted, 3 rejected",
      "register: 2 before, 0 surrendered, 1 added, 3 now",
    ])
    expect read_file("out/register.csv")
      == register_of([z, y, "d.json,North,UHF,21,61,0,10,2027-01-04"])
    expect read_file("out/rejections.csv") == """
      {header},clashes_with
      c.json,North,UHF,21,60,0,10,2027-01-01,y
      b.json,North,UHF,21,30,0,10,2027-01-02,y
      a.json,North,UHF,21,0,0,10,2027-01-03,z / y

      """
    expect read_file("out/tally.csv") == "region,filings,admitted,rejected\nNorth,4,1,3\n"
  })
}

test "each register has its own header, byte-order mark and line endings" with scenarios {
  with_tool(() => {
    write_file("north.csv", "{header}\n{northern}")
    write_file("south.csv", "\u{feff}{header}\r\n{southern}\r\n")
    expect run_command(two_registers) == printed([
      "3 filings: 2 admitted, 1 rejected",
      "register: 2 before, 0 surrendered, 2 added, 4 now",
    ])
    expect read_file("out/register.csv") == """
      {header}
      {northern}
      {southern}
      c.json,North,UHF,21,60,0,10,2027-01-01
      a.json,North,UHF,21,0,0,10,2027-01-03

      """
  })
}

test "a register that an audit wrote gives the same reports in parts" (
  earlier: List<Draft>,
  later: List<Draft>,
  cuts: [u8; 3],
) with scenarios {
  with_tool(() => {
    write_file("before/.keep", "")
    for filing in filings_from(earlier) { write_file("before/={filing.name}", form_of(filing)) }
    for filing in filings_from(later) { write_file("in/{filing.name}", form_of(filing)) }
    expect run_command("before --bands bands.csv --out old").exit_code == 0
    whole = run_command("in --bands bands.csv --out whole --register old/register.csv")
    expect whole.exit_code == 0

    // A part may be empty, and the parts' names run against their order.
    rows = (read_file("old/register.csv") else panic("it was saved")).lines()[1..]
    ends = cuts.map(cut => Int(cut) % (rows.size + 1)).sorted() + [rows.size]
    var line = copy command, start = 0
    for place, end in ends {
      write_register("{9 - place}.csv", rows[start..end])
      line += " --register {9 - place}.csv"
      start = end
    }

    expect run_command(line) == whole
    for report in ["register.csv", "rejections.csv", "tally.csv"] {
      expect read_file("out/{report}") == read_file("whole/{report}")
    }
  })
}

test "a filing with a standing holding's name is listed with the other bad ones" with scenarios {
  with_tool(() => {
    write_register("old.csv", ["b.json,North,UHF,1,0,0,10,2026-10-01"])
    write_file("in/d.json", "")
    expect run_command("{command} --register old.csv") == refusal(1, [
      `"b.json": has the name of a holding in the register`,
      `"d.json": must be JSON, but is empty`,
      "2 filings can't be used, so nothing was written",
    ])
    expect read_file("out/register.csv") is none
  })
}

test "a filing can't have a name from any of the registers" with scenarios {
  with_tool(() => {
    write_register("north.csv", ["c.json,North,UHF,1,0,0,10,2026-10-01"])
    write_register("south.csv", ["a.json,South,UHF,2,0,0,10,2026-10-01"])
    expect run_command(two_registers) == refusal(1, [
      `"a.json": has the name of a holding in the register`,
      `"c.json": has the name of a holding in the register`,
      "2 filings can't be used, so nothing was written",
    ])
  })
}

test "a register that can't be used is reported ahead of any bad filing" with scenarios {
  with_tool(() => {
    write_file("in/d.json", "")
    expect run_command("{command} --register old.csv")
      == refusal(2, [`--register old.csv: no such file or folder`])
    write_file("old.csv", "{header},clashes_with\n")
    expect run_command("{command} --register old.csv")
      == refusal(2, ["--register old.csv: the header must be {header}, on line 1"])
    write_register("old.csv", ["x,N,UHF,1,0,0,0,2026-10-01", "y,N,UHF,1,10,0,0,2026-10-01"])
    expect run_command("{command} --register old.csv")
      == refusal(2, [`--register old.csv: "x" and "y" are too close`])
    expect read_file("out/register.csv") is none
  })
}

test "a clashing register is refused, and so are the rejections in its place" with scenarios {
  with_national_bands(() => {
    submit_form("in/colne.json", "East", 0, 0, "2026-10-03", band: each("LW", "FM"))
    write_register("register.csv", [
      "ashby.json,Midlands,FM,7,400000,300000,15000,2026-07-01",
      "brack.json,Midlands,FM,7,450000,300000,15000,2026-08-15",
    ])
    expect run_command("{command} --register register.csv")
      == refusal(2, [`--register register.csv: "ashby.json" and "brack.json" are too close`])

    row = "brack.json,Midlands,FM,7,440000,300000,15000,2026-08-15,ashby.json"
    write_file("rejections.csv", "{header},clashes_with\n{row}\n")
    expect run_command("{command} --register rejections.csv")
      == refusal(2, ["--register rejections.csv: the header must be {header}, on line 1"])
  })
}

test "a fault in one of the registers is reported with that file's name" with scenarios {
  with_tool(() => {
    (good, bad) = each(("north.csv", "south.csv"), ("south.csv", "north.csv"))
    write_register(good, [northern])
    expect run_command(two_registers) == refusal(2, ["--register {bad}: no such file or folder"])
    write_file(bad, southern)
    expect run_command(two_registers)
      == refusal(2, ["--register {bad}: the header must be {header}, on line 1"])
    write_register(bad, [southern, southern])
    expect run_command(two_registers)
      == refusal(2, ["--register {bad}: \"s\" is listed twice, on line 3"])
    write_register(bad, [southern.replace("UHF", "LW")])
    expect run_command(two_registers)
      == refusal(2, ["--register {bad}: \"s\": the band \"LW\" isn't in the table of bands"])
    write_register(bad, [southern, "t,South,UHF,1,1,-1,10,2026-10-01"])
    expect run_command(two_registers)
      == refusal(2, ["--register {bad}: \"s\" and \"t\" are too close"])
    expect read_file("out/register.csv") is none
  })
}

test "holdings from two registers can't be too close, unless one is surrendered" with scenarios {
  with_tool(() => {
    write_register("north.csv", ["n,North,UHF,1,30,0,10,2026-10-01"])
    write_register("south.csv", [southern])
    expect run_command(two_registers)
      == refusal(2, [`--register south.csv and north.csv: "s" and "n" are too close`])
    write_file("ended.csv", "filing\n{each("n", "s")}\n")
    expect run_command("{two_registers} --surrendered ended.csv") == printed([
      "3 filings: 2 admitted, 1 rejected",
      "register: 2 before, 1 surrendered, 2 added, 3 now",
    ])
  })
}

test "two registers can't share a name, even if it's surrendered" with scenarios {
  with_tool(() => {
    write_register("north.csv", [northern])
    write_register("south.csv", [southern, each(northern, "n,South,Low,2,0,0,10,2026-10-02")])
    write_file("ended.csv", "filing\nn\n")
    expect run_command(two_registers + each("", " --surrendered ended.csv"))
      == refusal(2, [`--register north.csv and south.csv: "n" is listed twice`])
    expect run_command("{command} --register north.csv --register north.csv")
      == refusal(2, [`--register north.csv and north.csv: "n" is listed twice`])
    expect read_file("out/register.csv") is none
  })
}
