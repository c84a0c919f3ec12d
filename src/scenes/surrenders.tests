// Audits that are given one or more lists of surrenders.
import server/scenarios { read_file, run_command, write_file }
import ../samples { header }
import ./helpers {
  command, northern, printed, refusal, southern, submit_form, two_lists, with_national_bands,
  with_tool, write_register,
}

const surrendering = "{command} --register old.csv --surrendered ended.csv"

test "a surrendered holding blocks nobody, and isn't checked or carried over" with scenarios {
  with_tool(() => {
    write_register("old.csv", [
      "x,North,UHF,21,60,0,10,2026-10-01",
      "y,North,UHF,21,30,0,10,2026-10-01",
      "z,North,LW,21,0,0,10,2026-10-01",
      "kept,North,UHF,21,0,0,10,2026-10-01",
    ])
    write_file("ended.csv", "filing\nz\nx\ny\n")
    expect run_command(surrendering) == printed([
      "3 filings: 1 admitted, 2 rejected",
      "register: 4 before, 3 surrendered, 1 added, 2 now",
    ])
    expect read_file("out/register.csv") == """
      {header}
      kept,North,UHF,21,0,0,10,2026-10-01
      c.json,North,UHF,21,60,0,10,2027-01-01

      """
  })
}

test "surrenders make a register usable again, and a backdated filing loses" with scenarios {
  with_national_bands(() => {
    write_register("old.csv", [
      "ashby.json,Midlands,FM,7,400000,300000,15000,2026-07-01",
      "brack.json,Midlands,FM,7,450000,300000,15000,2026-08-15",
      "olden.json,North,LW,1,0,0,90000,2026-09-01",
    ])
    write_file("ended.csv", "filing\nbrack.json\nolden.json\n")
    submit_form("in/backdated.json", "Midlands", 430_000, 300_000, "2016-10-02")
    submit_form("in/colne.json", "East", 460_000, 300_000, "2026-10-03")
    submit_form("in/dunmow.json", "East", 460_000, 300_000, "2026-10-04", channel: 8)
    expect run_command(surrendering) == printed([
      "3 filings: 2 admitted, 1 rejected",
      "register: 3 before, 2 surrendered, 2 added, 3 now",
    ])
  })
}

test "the lists of surrenders count as one, and may name any register's holdings" with scenarios {
  with_tool(() => {
    write_register("north.csv", [northern, "kept,North,UHF,2,0,0,10,2026-10-01"])
    write_register("south.csv", [southern])
    (first, second) = each(
      ("filing\nn\n", "\u{feff}reason,filing\r\nexpired,s\r\n"),
      ("filing\ns\nn\n", "filing\n"),
      ("filing\n", "filing\nn\ns\n"),
    )
    write_file("a.csv", first)
    write_file("b.csv", second)
    expect run_command(two_lists) == printed([
      "3 filings: 2 admitted, 1 rejected",
      "register: 3 before, 2 surrendered, 2 added, 3 now",
    ])
    expect read_file("out/register.csv") == """
      {header}
      kept,North,UHF,2,0,0,10,2026-10-01
      c.json,North,UHF,21,60,0,10,2027-01-01
      a.json,North,UHF,21,0,0,10,2027-01-03

      """
  })
}

test "a filing can't have a surrendered holding's name" with scenarios {
  with_tool(() => {
    write_register("old.csv", ["b.json,North,UHF,1,0,0,10,2026-10-01"])
    write_file("ended.csv", "filing\nb.json\n")
    expect run_command(surrendering) == refusal(1, [
      `"b.json": has the name of a holding in the register`,
      "1 filing can't be used, so nothing was written",
    ])
  })
}

test "surrenders that can't be used are reported ahead of any bad filing" with scenarios {
  with_tool(() => {
    write_file("in/d.json", "")
    write_register("old.csv", ["x,North,UHF,1,0,0,10,2026-10-01"])
    expect run_command(surrendering)
      == refusal(2, [`--surrendered ended.csv: no such file or folder`])
    write_file("ended.csv", "filing\nx\nx\n")
    expect run_command(surrendering)
      == refusal(2, [`--surrendered ended.csv: "x" is listed twice, on line 3`])
    write_file("ended.csv", "filing\nx\na.json\n")
    expect run_command(surrendering)
      == refusal(2, [`--surrendered ended.csv: "a.json" isn't in the register`])

    alone = run_command("{command} --surrendered ended.csv")
    expect alone.exit_code == 2 and alone.stderr.contains("--surrendered needs --register")
    expect read_file("out/register.csv") is none
  })
}

test "a fault in one of the lists is reported with that file's name" with scenarios {
  with_tool(() => {
    write_register("north.csv", [northern])
    write_register("south.csv", [southern])
    (good, bad) = each(("a.csv", "b.csv"), ("b.csv", "a.csv"))
    write_file(good, "filing\nn\n")
    expect run_command(two_lists) == refusal(2, ["--surrendered {bad}: no such file or folder"])
    write_file(bad, "s\n")
    expect run_command(two_lists)
      == refusal(2, ["--surrendered {bad}: there's no column named filing"])
    write_file(bad, "filing\ns\nx\n")
    expect run_command(two_lists)
      == refusal(2, ["--surrendered {bad}: \"x\" isn't in the register"])
    write_file(bad, "filing\ns\nn\n")
    expect run_command(two_lists)
      == refusal(2, [`--surrendered a.csv and b.csv: "n" is listed twice`])
    expect read_file("out/register.csv") is none
  })
}
