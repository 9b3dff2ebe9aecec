// Runs the real main, and the real Python, on a simulated machine. The tests that do so are in
// command/, with a file for each subject, and in species.tests.
import file_details
import server/scenarios { CommandResult, run_command, write_file }
import ./samples { document_of }

// Plays the scene on a machine that has two files of trees, one.xml and two.xml.
pub fn with_tool(scene: fn()) {
  scenarios.run(main, autostart: false, () => {
    write_file("one.xml", document_of(["(((ab)x)(c(de))z)"]))
    write_file("two.xml", document_of(["((Ab)c((de)x))", "((ab)(d(e(cx))))"]))
    scene()
  })
}

pub fn refusal(exit_code: u8, message: Str) -> CommandResult {
  CommandResult { exit_code, stderr: "consensus: {message}\n" }
}

// What a run printed, and what it left in saved.xml and saved.csv, which both start empty.
pub data Outcome { result: CommandResult, tree: Text = "", ranking: Text = "" }

pub fn refused(exit_code: u8, message: Str) -> Outcome {
  Outcome { result: refusal(exit_code, message) }
}

// Writes the files, each a name and its contents, and runs on them in order with --out saved.xml.
// To see the ranking too, pass --ranking saved.csv.
pub fn run_on_files(files: [(Text, Text)], options: Str = "", synonyms: Str? = none) -> Outcome {
  var command = "--out saved.xml"
  for (name, contents) in files {
    write_file(name, contents)
    command.add(" '{name}'")
  }

  if synonyms is some(rows) {
    write_file("names.csv", rows)
    command.add(" -s names.csv")
  }

  write_file("saved.xml", "")
  write_file("saved.csv", "")
  Outcome {
    result: run_command("{command} {options}"),
    tree: scenarios.read_file("saved.xml") else panic("nothing removes it"),
    ranking: scenarios.read_file("saved.csv") else panic("nothing removes it"),
  }
}

// Runs on trees such as "((ab)cd)", which are all in trees.xml.
pub fn run_on(trees: [Text], options: Str = "") -> Outcome {
  run_on_files([("trees.xml", document_of(trees))], options)
}

pub fn make_link(target: Path, at: Path) {
  scenarios.main_host().edit_disk(disk => {
    with Fs, Disk, FileInfo, FileControl = edit disk { file_details.make_symlink(target, at) }
  })
}

// Returns each file on the machine, with its contents.
pub fn all_files() -> Map<Text, List<u8>> {
  scenarios.main_host().edit_disk(disk => copy disk.files)
}
