// Reads one entry of the folder of filings, and finds whether it's good, bad or to be skipped.
import file_details
import io
import ./filings { Bands, Filing }
import ./forms
import ./inputs { Invalid }
import ./listings { FolderChanged, Listing }
import ./quarters { Quarter, is_in_scope }

pub data BadFiling { name: Text, reason: Text }

pub type Finding = good(Filing) | bad(BadFiling) | skipped

pub fn Finding.filing(self) -> Filing? {
  if self is :good(filing) { filing } else { none }
}

pub fn Finding.problem(self) -> BadFiling? {
  if self is :bad(problem) { problem } else { none }
}

// A hidden entry is never decided, so no holding has such a name.
pub fn is_hidden(name: Str) -> Bool { name.starts_with(".") }

// Returns a problem and doesn't fail with it, so that the other workers go on to find the rest.
pub fn check_entry(
  listing: Listing,
  name: Str,
  bands: Bands,
  taken: Set<Text>,
  quarter: Quarter?,
) -> Finding {
  // What's found is this entry's filing, just as it was parsed.
  claim if succeeds and result is :good(found) {
    found.name == name and forms.parse_filing returned found
  }

  claim if succeeds and result is :good(found) { is_in_scope(found.filed, quarter) }
  claim if succeeds and taken.has(name) { result is :bad(_) }

  // An entry that holds a filing is never skipped, whatever its name.
  claim if succeeds and result is :skipped { forms.parse_filing never returned _ }

  if taken.has(name) {
    return refusal(name, "has the name of a holding in the register")
  }

  if is_hidden(name) { return check_hidden(listing.folder, name, bands) }

  filing = read_filing(listing, name, bands) catch e {
    return match e {
      Invalid(invalid) => refusal(name, invalid.reason)
      io.Error(failure) => refusal(name, "{failure.reason}")
      FolderChanged(changed) => fail changed
    }
  }

  if quarter is some(audited) and not audited.has(filing.filed) {
    return refusal(name, "is dated {filing.filed}, which is outside {audited}")
  }

  :good(filing)
}

// Returns true if an audit would pass over this entry as it is now.
pub fn is_skipped(folder: Path, name: Str, bands: Bands) -> Bool {
  is_hidden(name) and check_hidden(folder, name, bands) is :skipped
}

// Other programs leave hidden files, so one is skipped unless it may be a filing.
fn check_hidden(folder: Path, name: Str, bands: Bands) -> Finding {
  contents = read_contents(open_entry(folder, name)) catch e {
    return match e {
      // An editor's lock is a link that leads nowhere.
      Invalid(_) | io.Error { reason: :missing, .. } => :skipped
      io.Error(failure) => refusal(name, "{failure.reason}")
    }
  }

  _ = forms.parse_filing(name, contents, bands) catch _ {
    if not forms.has_filing_field(contents) { return :skipped }
    return refusal(name, "looks like a filing, but its name begins with a dot")
  }

  // It may be a real filing, or a copy that would beat its original, so the auditor has to say.
  refusal(name, "is a filing, but its name begins with a dot")
}

fn refusal(name: Str, reason: Str) -> Finding { :bad(BadFiling { name, reason }) }

fn read_filing(listing: Listing, name: Str, bands: Bands) -> Filing {
  file = open_entry(listing.folder, name)

  // A folder that's swapped for a while, and then swapped back, would look the same at the end.
  if not listing.has(name, file) { fail FolderChanged {} }
  forms.parse_filing(name, read_contents(file), bands)
}

// Reading a named pipe would wait forever, so only a regular file is opened.
fn open_entry(folder: Path, name: Str) -> io.File {
  file_details.open_regular_file("{folder}/{name}") catch e {
    if e.reason is :is_folder | :not_file { fail Invalid { reason: "isn't a file" } }
    fail e
  }
}

fn read_contents(file: io.File) -> List<u8> {
  file.read_all(inputs.max_file_bytes) catch io.Error { reason: :too_large, .. } {
    fail Invalid { reason: "is larger than {inputs.max_file_mib} MiB" }
  }
}
