// Audits a folder. A worker on each core reads and checks filings, and submits them to the owner.
import cores
import io
import random
import server/mailbox
import ./admissions { Admissions }
import ./contest { Decision }
import ./filings { Bands, Filing }
import ./formats { Invalid }

pub data BadFiling { name: Text, reason: Text }

// Leaving a filing out could give its channel to a later one, so one bad filing fails the audit.
pub data BadFilings { all: List<BadFiling> }

// Returns a decision for each filing in `folder`, in order of precedence.
pub fn audit_folder(folder: Path, bands: Bands) -> List<Decision> {
  names = shuffled(io.list_names(folder).filter(name => not name.starts_with(".")))
  with Admissions = mailbox.new() {
    (problems, index) = admissions.with_owner(bands, () => {
      cores.map(names, name => audit_filing(folder, name, bands))
    })

    bad_filings = problems.filter_map(problem => problem)
    if not bad_filings.is_empty() {
      fail BadFilings { all: bad_filings.sorted_by(bad => bad.name[..]) }
    }

    index.decisions()
  }
}

// The order can't change the result, but it can change the work. If a chain of neighbours arrived
// latest first, each of them would overturn every decision so far.
fn shuffled(take names: List<Text>) -> List<Text> {
  var rng = random.new(Random.below(Int.max_value()))
  rng.shuffle(edit names)
  names
}

// Returns a problem and doesn't fail with it, so that the other workers go on to find the rest.
fn audit_filing(folder: Path, name: Str, bands: Bands) -> BadFiling? {
  filing = read_filing(folder, name, bands) catch e {
    return match e {
      Invalid(invalid) => BadFiling { name, reason: invalid.reason }
      io.Error(failure) => BadFiling { name, reason: "{failure.reason}" }
    }
  }

  // The answer is only provisional, so the decisions are taken from the final index.
  _ = admissions.submit(filing)
  none
}

fn read_filing(folder: Path, name: Str, bands: Bands) -> Filing {
  path: Path = "{folder}/{name}"

  // Reading a named pipe would wait forever.
  if io.stat(path) is some(stat) and stat.kind != :file { fail Invalid { reason: "isn't a file" } }
  formats.parse_filing(name, io.read(path), bands)
}
