// What a folder held when it was listed, so that a later change to it can be noticed.
import cores
import file_details
import io
import system { FileTime }
import unix

// The decisions might be right for no version of the folder, and so might a list of bad filings.
pub data FolderChanged {}

// A file's stamp differs once it's rewritten or replaced. `changed` is there because a program can
// put `modified` back, as `cp -p` does.
data Stamp { device: Int, inode: Int, size: Int, modified: FileTime, changed: FileTime }

fn Stamp.of(file: unix.Metadata) -> Stamp {
  Stamp {
    device: file.device,
    inode: file.inode,
    size: file.size,
    modified: file.modified,
    changed: file.changed,
  }
}

pub type Listing {
  pub readonly folder: Path,
  pub readonly names: List<Text>,
  stamps: Map<Text, Stamp?>,
}

pub fn Listing.of(folder: Path) -> Listing {
  claim if succeeds {
    any io.list_names(path) returned listed { path == folder and listed == result.names }
  }

  names = io.list_names(folder)
  stamps = Map.of_pairs(cores.map(names, name => (copy name, stamp_at("{folder}/{name}"))))
  Listing { folder, names, stamps }
}

// Returns true if `file` is the one that was listed as `name`, and hasn't changed since.
pub fn Listing.has(self, name: Str, file: io.File) -> Bool {
  @stamps[name] == Stamp.of(file_details.metadata_of(file))
}

// Returns the name of each entry that was added, removed, rewritten or replaced before `later`.
pub fn Listing.changes(self, later: Listing) -> List<Text> {
  removed = @names.filter(name => not later.stamps.has(name))
  removed + later.names.filter(name => later.stamps.get(name) != @stamps.get(name))
}

// Returns none for an entry that can't be looked at, such as a link that leads nowhere.
fn stamp_at(path: Path) -> Stamp? {
  Stamp.of(try (file_details.metadata(path, follow: true) catch _ { none }))
}
