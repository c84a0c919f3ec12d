// Saves the three reports in a new folder. No other module changes a file.
import file_trees
import system
import ./contest { Decision }
import ./reports
import ./standing { Standing }

// The folder has to be new, and appears whole or not at all, so its reports come from one audit.
pub fn save_reports(out: Path, standing: Standing, decisions: [Decision]) {
  // Each report goes under its own name, and none is left out.
  claim before add_report(_, name, text) {
    (name == "register.csv" and text == reports.register(standing.holdings, decisions))
      or (name == "rejections.csv" and text == reports.rejections(decisions))
      or (name == "tally.csv" and text == reports.tally(decisions))
  }

  claim if succeeds {
    add_report(name: "register.csv") returned _
      and add_report(name: "rejections.csv") returned _
      and add_report(name: "tally.csv") returned _
  }

  claim never uses file_trees.TreeWriter.add_file except [add_report]

  // The save is never allowed to take over a folder, even an empty one, or to skip the sync.
  claim before file_trees.save_tree_with(target, allowed, _) {
    target == out
      and not allowed.replace_target
      and not allowed.allow_empty_target
      and allowed.durable
  }

  // Nothing is removed to make room for it, or to tidy up after it.
  claim never uses files except [file_trees.save_tree_with, file_trees.TreeWriter.add_file]
  claim if succeeds { file_trees.save_tree_with returned _ }

  options = system.TreeOptions { max_total_bytes: Size.largest(), mode: 0o666 }
  file_trees.save_tree_with(out, options, (edit tree) => {
    add_report(edit tree, "register.csv", reports.register(standing.holdings, decisions))
    add_report(edit tree, "rejections.csv", reports.rejections(decisions))
    add_report(edit tree, "tally.csv", reports.tally(decisions))
  })
}

fn add_report(edit tree: file_trees.TreeWriter, name: Str, text: Str) {
  claim before file_trees.TreeWriter.add_file(name: added) { added == name }
  claim if succeeds { file_trees.TreeWriter.add_file returned _ }

  tree.add_file(name, add => add(text))
}
