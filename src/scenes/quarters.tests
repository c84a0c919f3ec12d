// The option --quarter, and audits that follow each other from one quarter to the next.
import server/scenarios { read_file, run_command, write_file }
import ../model { Draft, filings_from }
import ../samples { filing_at, form_of, header }
import ./helpers {
  command, printed, refusal, submit_form, with_national_bands, with_tool, write_register,
}

test "--quarter has to name a quarter" with scenarios {
  with_tool(() => {
    refused = run_command("{command} --quarter 2027-Q5")
    expect refused.exit_code == 2 and refused.stderr.contains("must be a quarter, such as 2026-Q4")
    expect run_command("{command} --quarter 2027-Q1")
      == printed(["3 filings: 2 admitted, 1 rejected"])
  })
}

test "with --quarter, a filing that's dated outside it is bad" with scenarios {
  with_tool(() => {
    write_file("in/d.json", form_of(filing_at("d", 0, day: 1)).replace("2027", "2017"))
    write_file("in/e.json", form_of(filing_at("e", 0, day: 1)).replace("-01-", "-04-"))
    expect run_command("{command} --quarter 2027-Q1") == refusal(1, [
      `"d.json": is dated 2017-01-01, which is outside 2027-Q1`,
      `"e.json": is dated 2027-04-01, which is outside 2027-Q1`,
      "2 filings can't be used, so nothing was written",
    ])
    expect read_file("out/register.csv") is none
    expect run_command(command) == printed(["5 filings: 2 admitted, 3 rejected"])
  })
}

test "the day before a quarter is outside it" with scenarios {
  with_national_bands(() => {
    submit_form("in/colne.json", "East", 0, 0, "2026-10-01")
    submit_form("in/early.json", "East", 0, 0, "2026-09-30", channel: 8)
    expect run_command("{command} --quarter 2026-Q4") == refusal(1, [
      `"early.json": is dated 2026-09-30, which is outside 2026-Q4`,
      "1 filing can't be used, so nothing was written",
    ])
  })
}

test "three quarters build on each other, and none can be entered twice" with scenarios {
  with_national_bands(() => {
    submit_form("q3/ashby.json", "Midlands", 400_000, 300_000, "2026-07-01")
    submit_form("q3/brack.json", "Midlands", 440_000, 300_000, "2026-08-15")
    submit_form("q3/=isles.json", "Isles, West", -5_000, 900_000, "2026-09-30")
    expect run_command("q3 --bands bands.csv --out r3 --quarter 2026-Q3")
      == printed(["3 filings: 2 admitted, 1 rejected"])

    submit_form("q4/colne.json", "North", 370_000, 340_000, "2026-10-01")
    submit_form("q4/dunmow.json", "East", 450_001, 300_000, "2026-11-20")
    submit_form("q4/epping.json", "East", 490_000, 300_000, "2026-12-31")
    submit_form("q4/frome.json", "Midlands", 400_000, 300_000, "2026-12-01", band: "UHF")
    submit_form("q4/garry.json", "Isles, West", -5_000, 910_000, "2026-10-05")
    expect run_command("q4 --bands bands.csv --out r4 --register r3/register.csv --quarter 2026-Q4")
      == printed([
        "5 filings: 2 admitted, 3 rejected",
        "register: 2 before, 0 surrendered, 2 added, 4 now",
      ])
    expect read_file("r4/register.csv") == """
      {header}
      ashby.json,Midlands,FM,7,400000,300000,15000,2026-07-01
      "'=isles.json","Isles, West","FM","7","-5000","900000","15000","2026-09-30"
      dunmow.json,East,FM,7,450001,300000,15000,2026-11-20
      frome.json,Midlands,UHF,7,400000,300000,15000,2026-12-01

      """

    write_file("ended.csv", "filing,reason\r\n'=isles.json,expired\r\n")
    submit_form("q1/harris.json", "Isles, West", -5_000, 910_000, "2027-01-04")
    submit_form("q1/ilkley.json", "Midlands", 425_000, 300_000, "2027-01-05")
    options = "--register r4/register.csv --surrendered ended.csv --quarter 2027-Q1"
    expect run_command("q1 --bands bands.csv --out r1 {options}") == printed([
      "2 filings: 1 admitted, 1 rejected",
      "register: 4 before, 1 surrendered, 1 added, 4 now",
    ])

    expect run_command("q4 --bands bands.csv --out again --register r1/register.csv")
      == refusal(1, [
        `"dunmow.json": has the name of a holding in the register`,
        `"frome.json": has the name of a holding in the register`,
        "2 filings can't be used, so nothing was written",
      ])
  })
}

test "successive audits end in the register of one audit of all their filings" (drafts: List<Draft>)
    with scenarios {
  with_tool(() => {
    write_register("r0/register.csv", [])
    for folder in ["all", "q1", "q2", "q3"] { write_file("{folder}/.keep", "") }
    for filing in filings_from(drafts) {
      quarter = (filing.filed.day + 1) / 2
      form = form_of(filing).replace("2027-01-", "2027-0{3 * quarter}-")
      write_file("all/={filing.name}", form)
      write_file("q{quarter}/={filing.name}", form)
    }

    for n in 1..=3 {
      options = "--register r{n - 1}/register.csv --quarter 2027-Q{n}"
      expect run_command("q{n} --bands bands.csv --out r{n} {options}").exit_code == 0
    }

    expect run_command("all --bands bands.csv --out pooled").exit_code == 0
    expect read_file("r3/register.csv") == read_file("pooled/register.csv")
  })
}
