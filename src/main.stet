// filing-audit FILINGS --bands FILE --out FOLDER
//   [--register FILE]... [--surrendered FILE]... [--quarter YYYY-QN]
import cli
import file_details
import io
import json
import system
import ./audit { BadFilings }
import ./band_tables
import ./contest { Decision }
import ./filings { Bands }
import ./inputs
import ./listings { FolderChanged }
import ./quarters { Quarter }
import ./reports
import ./rules { has_distinct_names, has_no_clash, is_right }
import ./saving { save_reports }
import ./standing { Standing }
import ./standing_files { has_parsed, is_as_read, read_standing }

// Audits a folder of licence filings, and writes the register, the rejections and a tally.
data Options {
  filings: cli.File,            // the folder of filings, one JSON file each
  bands: cli.File,              // a CSV file with the columns band and coordination_distance
  out: cli.File,                // a new folder for the reports
  registers: List<cli.File>,    // each earlier register.csv, whose holdings beat every filing
  surrendered: List<cli.File>,  // each CSV file whose column filing names holdings that have ended
  quarter: Quarter?,            // refuse filings dated outside this quarter, such as 2026-Q4
} where surrendered.is_empty() or not registers.is_empty(), "--surrendered needs --register"

Options is cli.Cli {
  filings as "FILINGS",
  bands as "--bands FILE",
  out as "--out FOLDER",
  registers as "--register FILE",
  surrendered as "--surrendered FILE",
  quarter as "--quarter YYYY-QN"
}

table Exit     | code: u8 {
  bad_filings  | 1
  cannot_audit | 2
  cannot_save  | 3
}

data Failure { exit: Exit, message: Text }

fn refused(message: Str) -> Failure { Failure { exit: :cannot_audit, message } }

// Reports are only saved for an audit that succeeded, and nothing else changes a file.
claim before save_reports(_, _, decisions) { audit.audit_folder returned decisions }
claim never uses files except [files.read, save_reports]

// What's saved is right for the auditor's own table of bands.
claim before save_reports(_, standing, decisions) {
  has_distinct_names(decisions)
    and (every decision in decisions { not standing.lists(decision.filing.name) })
    and any band_tables.parse_bands(_) returned bands {
      has_no_clash(standing.holdings, bands) and is_right(decisions, standing.holdings, bands)
    }
}

// The standing holdings are those of the registers that were read, less just the surrendered ones.
claim before save_reports(_, standing, _) { is_as_read(standing) }

// No file can use up memory by its size alone. These are the only ways that one is read.
claim before io.File.read_all(_, max_bytes) { 0 <= max_bytes <= inputs.max_file_bytes }
claim before io.read_text(_, max_bytes) { 0 <= max_bytes <= inputs.max_file_bytes }

claim never uses files.read except [
  io.File.read_all,
  io.read_text,
  file_details.open_regular_file,
  file_details.metadata,
  file_details.metadata_of,
  io.list_names,
  io.is_within,
  save_reports,
]

// Any other print would end the program with a code of its own if it failed.
claim never uses Console except [cli.read, cli.report, io.write_stdout]

fn main() -> u8 {
  // Apart from --help and wrong options, the exit code is 0 exactly if the reports were saved.
  claim (result == 0) == (save_reports returned _) or cli.report called

  options = cli.read<Options>("filing-audit", reject_repeats: true) catch e { return cli.report(e) }
  run(options) catch failure {
    return io.report(failure.exit.code, complaint(failure.message))
  }

  0
}

fn run(options: Options) {
  // The counts are printed only once the reports are saved, and are of the same decisions.
  claim before io.write_stdout(lines) {
    any save_reports(_, standing, decisions) returned _ {
      first = reports.summary(decisions) + "\n"
      second = reports.register_summary(standing, decisions) + "\n"
      lines == if options.registers.is_empty() { first } else { first + second }
    }
  }

  claim if succeeds { save_reports returned _ and io.write_stdout called }

  // No option is ignored.
  claim before audit.audit_folder(_, _, standing, quarter) {
    quarter == options.quarter
      and (not options.registers.is_empty() or standing == Standing {})
      and has_parsed(options.registers.size, options.surrendered.size)
  }

  claim before read_standing(register_files, surrender_files, _) {
    register_files == options.registers and surrender_files == options.surrendered
  }

  (filings, out) = (options.filings.path(), options.out.path())
  check_destination(out, filings)
  bands = read_bands(options.bands.path())
  standing = read_standing(options.registers, options.surrendered, bands) catch e {
    fail refused(e.reason)
  }

  // Without this step, the rule on what's saved needs a long search.
  prove is_as_read(standing)
  decisions = decide(filings, bands, standing, options.quarter)
  save_reports(out, standing, decisions) catch e {
    fail Failure { exit: :cannot_save, message: "can't create --out: {e}" }
  }

  var counts = reports.summary(decisions) + "\n"
  if not options.registers.is_empty() {
    counts += reports.register_summary(standing, decisions) + "\n"
  }

  // A retry would only be refused, since --out now exists, so this isn't a failure.
  io.write_stdout(counts) catch e {
    Log.line(complaint("the reports are saved, but the counts can't be printed: {e.reason}"))
  }
}

// The next audit would take reports among the filings for a bad filing.
fn check_destination(out: Path, filings: Path) {
  is_among_filings = io.is_within(out, filings) catch e { fail refused("{e}") }
  if is_among_filings { fail refused("--out is inside the folder of filings") }
}

fn read_bands(path: Path) -> Bands {
  text = io.read_text(path, inputs.max_file_bytes) catch e { fail refused("{e}") }
  band_tables.parse_bands(text) catch e { fail refused("--bands: {e.reason}") }
}

fn decide(filings: Path, bands: Bands, standing: Standing, quarter: Quarter?) -> List<Decision> {
  audit.audit_folder(filings, bands, standing, quarter) catch e {
    if e is FolderChanged(_) {
      fail refused("the folder of filings changed during the audit, so nothing was written")
    }

    BadFilings(bad) = e else fail refused("{e}")
    for filing in bad.all {
      Log.line(complaint("{json.quote(filing.name)}: {filing.reason}"))
    }

    count = reports.count_of_filings(bad.all.size)
    fail Failure { exit: :bad_filings, message: "{count} can't be used, so nothing was written" }
  }
}

fn complaint(message: Str) -> LogLine { "filing-audit: {system.unquoted_line(message)}" }
