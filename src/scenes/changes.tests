// A folder of filings that changes while it's being audited.
import file_details
import io
import sim
import tasks
import server/scenarios { CommandResult, read_file, run_command, write_file }
import ../samples { filing_at, form_of }
import ./helpers { command, refusal, with_tool }

const folder_changed = "the folder of filings changed during the audit, so nothing was written"

type Change =
  | add
  | add_bad
  | add_hidden
  | remove
  | rename
  | hide
  | rewrite
  | rewrite_keeping_time
  | spoil
  | replace_with_copy
  | swap_folder
  | move_folder

// A rewrite changes two filings, so that reports could be right for neither version, and keeps
// their sizes.
fn Change.apply(self) {
  host = scenarios.main_host()
  match self {
    :add => write_file("in/d.json", form_of(filing_at("d", 90, day: 4)))
    :add_bad => write_file("in/d.json", "")
    :add_hidden => write_file("in/.d.json", `{"band": "fm"}`)
    :remove => scenarios.remove_file("in/a.json")
    :rename => host.run_function(() => io.rename("in/a.json", "in/d.json"))
    :hide => host.run_function(() => io.rename("in/a.json", "in/.a.json"))
    :rewrite => for name in ["a.json", "b.json"] { postdate(name) }
    :rewrite_keeping_time => for name in ["a.json", "b.json"] {
      stat = host.run_function(() => io.stat("in/{name}")) else panic("it's there")
      postdate(name)
      host.run_function(() => file_details.set_times("in/{name}", stat.modified, stat.modified))
    }
    :spoil => write_file("in/a.json", "")
    :replace_with_copy => host.run_function(() => {
      file_details.copy_with_times("in/a.json", "copy")
      io.rename("copy", "in/a.json")
    })
    :swap_folder => swap_folder()
    :move_folder => host.run_function(() => io.rename("in", "former"))
  }
}

// Writes the filing, dated a month later, into `folder`.
fn postdate(name: Str, folder: Str = "in") {
  form = read_file("in/{name}") else panic("it's there")
  write_file("{folder}/{name}", form.replace("-01-", "-02-"))
}

// The new folder has the same names, and later dates.
fn swap_folder() {
  for name in ["a.json", "b.json", "c.json"] { postdate(name, folder: "next") }
  scenarios.main_host().run_function(() => {
    io.rename("in", "former")
    io.rename("next", "in")
  })
}

// The audit has listed the folder, and waits at its last filing while `change` runs.
fn audit_during(change: fn()) -> CommandResult {
  scenarios.set_disk_fault(:stalled("in/c.json"))
  process = scenarios.start_command(command)
  scenarios.wait(1s)
  scenarios.set_disk_fault(:ok)
  change()
  exit_code = process.wait_for_exit(10s) else panic("the audit ends")
  CommandResult { exit_code, stdout: process.stdout(), stderr: process.stderr() }
}

// What an audit printed and saved.
fn outcome(out: Str) -> (CommandResult, List<Text?>) {
  ended = run_command("in --bands bands.csv --out {out}")
  (ended, ["register", "rejections", "tally"].map(name => read_file("{out}/{name}.csv")))
}

fn changed_outcome() -> (CommandResult, List<Text?>) {
  (refusal(2, [folder_changed]), [none, none, none])
}

// How many of an audit's file operations a change is tried before. It has to reach the save, which
// `outcome_with` checks. By trying each in turn, the save was found to have begun at operation 43,
// or at 61 with the two hidden files of the test below. The rest is room for the audit to grow.
const last_operation = 75

// Runs `change` just before each of an audit's file operations in turn, up to its save.
fn outcome_with(change: fn()) -> (CommandResult, List<Text?>) {
  operation = each(1..=last_operation)
  (audited, _) = sim.pause_at_file_operation(
    operation,
    1m,
    () => outcome("out"),
    _ => {
      // So no operation before the save is left out.
      if operation == last_operation {
        expect scenarios.main_host().edit_disk(disk => disk.is_folder(".partial-tree-of-out"))
      }

      change()
    },
  )

  audited
}

test "any change to the filings is refused, ahead of any bad filing" with scenarios {
  with_tool(() => {
    if each(false, true) { write_file("in/bad.json", "") }
    change = each(Change.all)
    expect audit_during(() => change.apply()) == refusal(2, [folder_changed])
    expect read_file("out/register.csv") is none
  })
}

test "it's a change if a bad filing goes or is mended, or clutter becomes one" with scenarios {
  with_tool(() => {
    (name, before, after) = each(
      ("bad.json", "", form_of(filing_at("bad", 90, day: 4))),
      (".hidden", `{"band": "fm"}`, ""),
      (".hidden", "", `{"band": "fm"}`),
    )
    write_file("in/{name}", before)
    is_removed = not before.is_empty() and each(false, true)
    audited = audit_during(() => {
      if is_removed { scenarios.remove_file("in/{name}") } else { write_file("in/{name}", after) }
    })

    expect audited == refusal(2, [folder_changed])
  })
}

test "whenever the folder changes, the reports are of one version or aren't written"
    with scenarios {
  with_tool(() => {
    before = outcome("before")
    change = each(Change.all)
    audited = outcome_with(() => change.apply())
    expect audited == before or audited == outcome("after") or audited == changed_outcome()
  })
}

test "hidden entries that are skipped may come, go and change at any time" with scenarios {
  with_tool(() => {
    write_file("in/.lock", "")
    write_file("in/.sync.json", `{"version": 2}`)
    before = outcome("before")
    expect before == outcome_with(() => {
      scenarios.remove_file("in/.lock")
      write_file("in/.sync.json", `{"version": 3}`)
      write_file("in/.git/config", "")
    })
  })
}

test "a folder that's swapped, and later swapped back, doesn't give a mix of both" with scenarios {
  with_tool(() => {
    before = outcome("before")
    (audited, _) = tasks.all(
      () => outcome_with(() => {
        swap_folder()
        scenarios.set_disk_fault(:stalled("in/c.json"), optional: true)
      }),
      () => {
        scenarios.wait(1s)
        scenarios.main_host().run_function(() => {
          io.rename("in", "next")
          io.rename("former", "in")
        })

        scenarios.set_disk_fault(:ok)
      },
    )

    expect audited == before or audited == changed_outcome()
  })
}
