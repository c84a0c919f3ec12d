// Filings that can't be used, and hidden files that may be filings.
import server/scenarios { read_file, run_command, write_file }
import ../samples { filing_at, form_of }
import ./helpers { command, printed, refusal, submit_form, with_example_filings, with_tool }

test "bad filings are all listed, and nothing is written" with scenarios {
  with_tool(() => {
    write_file("in/d.json", "")
    write_file("in/e.json", form_of(filing_at("e", 0, day: 1)).replace("UHF", "FM"))
    expect run_command(command) == refusal(1, [
      `"d.json": must be JSON, but is empty`,
      `"e.json": the band "FM" isn't in the table of bands`,
      "2 filings can't be used, so nothing was written",
    ])
    expect read_file("out/register.csv") is none
  })
}

test "a filing with a hidden name doesn't lose its channel unnoticed" with scenarios {
  with_tool(() => {
    write_file("in/.first.json", form_of(filing_at("first", 0, day: 1)))
    expect run_command(command) == refusal(1, [
      `".first.json": is a filing, but its name begins with a dot`,
      "1 filing can't be used, so nothing was written",
    ])
    expect read_file("out/register.csv") is none
  })
}

test "a hidden filing with a mistake in it is bad, and other hidden files aren't" with scenarios {
  with_example_filings(() => {
    write_file("in/.DS_Store", "Bud1\n")
    write_file("in/._ashby.json", "Mac OS X\n")
    write_file("in/.sync.json", `{"version": 2}`)
    expect run_command("in --bands bands.csv --out first")
      == printed(["4 filings: 3 admitted, 1 rejected"])

    scenarios.remove_file("in/ashby.json")
    submit_form("in/.ashby.json", "Midlands", 400_000, 300_000, "2026-10-02", band: "fm")
    expect run_command(command) == refusal(1, [
      `".ashby.json": looks like a filing, but its name begins with a dot`,
      "1 filing can't be used, so nothing was written",
    ])
    expect read_file("out/register.csv") is none
  })
}
