// Keeps track of which file each holding's name came from, for an option that's given many times.
import json
import ./inputs { Invalid }

// `origins` has each name, with its file's position in `files`. The files are named as they were
// given.
pub type Sources { option: Text, files: List<Text>, pub readonly origins: Map<Text, Size> }

pub fn Sources.new(option: Str) -> Sources { Sources { option, files: [], origins: Map() } }

// Adds the next file's names. They're refused if an earlier file has one of them.
pub fn Sources.add(edit self, file: Str, names: [Text]) {
  claim succeeds
    == (names.all_distinct(name => name) and every name in names { not (old @origins).has(name) })
  claim if succeeds {
    every name: Text {
      @origins.has(name) == ((old @origins).has(name) or names.has(name))
    }
  }

  place = @files.size
  @files.push(file)
  for done, name in names {
    invariant every other: Text {
      @origins.has(other) == ((old @origins).has(other) or names[..done].has(other))
    }

    if @origins.put(name, place) is some(earlier) {
      reason = "{json.quote(name)} is listed twice"
      fail Invalid { reason: @about_files([@files[earlier], file], reason) }
    }
  }
}

pub fn Sources.names(self) -> Set<Text> {
  claim every name: Text { result.has(name) == @origins.has(name) }

  Set.of(@origins.keys())
}

// Returns a message that names the files which `names` came from, in the same order.
pub fn Sources.about_holdings(self, names: [Text], reason: Str) -> Text {
  var places = names.map(name => @origins[name])
  places.dedup()
  @about_files(places.map(place => copy @files[place]), reason)
}

pub fn Sources.about_files(self, files: [Text], reason: Str) -> Text {
  "{@option} {files.join(" and ")}: {reason}"
}
