// The save of the reports, and what can get in its way.
import server/scenarios {
  check_all_or_nothing, check_concurrent, read_file, run_command, write_file,
}
import ../samples { filing_at, form_of }
import ./helpers { command, refusal, run_changing_nothing, with_tool }

test "the reports never replace anything, or land among the filings" with scenarios {
  with_tool(() => {
    write_file("out/register.csv", "last quarter")
    expect run_changing_nothing(command) == refusal(3, ["can't create --out: it already exists"])
    expect read_file("out/register.csv") == "last quarter"
    expect run_changing_nothing("in --bands bands.csv --out in/out")
      == refusal(2, ["--out is inside the folder of filings"])
  })
}

test "a full disk is reported" with scenarios {
  with_tool(() => {
    scenarios.set_disk_fault(:full)
    expect run_command(command) == refusal(3, ["can't create --out: the disk is full"])
  })
}

test "an audit that saves its reports succeeds, even if nobody reads the counts" with scenarios {
  with_tool(() => {
    process = scenarios.start_command(command, has_piped_output: true)
    process.close_output()
    expect process.wait_for_exit(10s) == 0
    expect process.stderr().contains("the reports are saved, but the counts can't be printed")
    expect read_file("out/tally.csv") is not none
  })
}

test "whatever fails, there are three reports or none" with scenarios {
  with_tool(() => check_all_or_nothing(command))
}

test "two audits into one folder act as if one ran after the other" with scenarios {
  with_tool(() => {
    write_file("other/z.json", form_of(filing_at("z", 0, day: 1)))
    check_concurrent(command, "other --bands bands.csv --out out", busy: ["busy"])
  })
}
