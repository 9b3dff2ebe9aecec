// Saves the tree and the ranking, and keeps each from replacing a file that it mustn't.
//
// Each destination is checked before the inputs are read, and again just before its save. Neither
// may be an input. The two differ in three ways, which are all meant:
// - --out replaces only an empty file or an earlier consensus. --ranking replaces any file but the
//   run's own tree. So the tree's second check looks at what the file holds by then, and the
//   ranking's at which file it is.
// - If a file can't be looked up, --out refuses the run at once. --ranking leaves it to be reported
//   when that file is read or saved.
// - The tree's second check refuses the run, since nothing is saved yet. The ranking's comes after
//   any tree is saved, so it's reported as output that was lost.
import cli
import io
import ./analysis { Analysis }
import ./export
import ./failure { Failure, unreadable }
import ./input { read_file, trees_in }
import ./names { Synonyms }
import ./options { Options }
import ./phyloxml { PhyloXml }
import ./report
import ./spreadsheet

// The system said that these are two different files, or that one is missing.
pub spec fn found_apart(destination: Path, file: cli.File) -> Bool {
  any io.is_same_file(first, second) returned is_same {
    first == destination and second == file.path() and not is_same
  }
}

// Saving there replaces none of the run's inputs. This lists them itself, so that a slip in
// `Options.inputs` would fail the proof.
pub spec fn spares_inputs(destination: Path, options: Options) -> Bool {
  (every file in options.files { found_apart(destination, file) })
    and if options.synonyms is some(file) { found_apart(destination, file) }
}

// Refuses the run if either save would replace a file that it mustn't.
pub fn check_destinations(options: Options) {
  if options.out is some(out) { check_tree_destination(out, options) }
  if options.ranking is some(ranking) { check_ranking_destination(ranking, options) }
}

// Saves the tree and then the ranking, if each was asked for.
pub fn save_results(analysis: Analysis, options: Options) {
  if options.out is some(out) {
    save_tree(out, export.document(analysis.consensus, analysis.trimmed, analysis.set_aside))
  }

  if options.ranking is some(ranking) {
    rows = report.ranking_table(analysis.ranking, analysis.trimmed)
    save_ranking(ranking, spreadsheet.document(rows), options)
  }
}

fn check_tree_destination(destination: cli.File, options: Options) {
  clash = input_at(destination, options) catch e { fail unreadable(e) }
  if clash is some(name) { fail would_overwrite("--out", name) }
  check_contents(destination)
}

fn check_ranking_destination(destination: cli.File, options: Options) {
  if options.out is some(out) and (is_same_place(destination, out) catch _ { false }) {
    fail would_overwrite("--ranking", tree_in(out))
  }

  clash = input_or_tree_at(destination, options) catch _ { none }
  if clash is some(name) { fail would_overwrite("--ranking", name) }
}

fn save_tree(destination: cli.File, document: Str) {
  // A large study takes long enough for a file to have been put there meanwhile.
  check_contents(destination)
  io.save_or_print(destination.path(), add => add(document)) catch e {
    fail not_saved("tree", e.unquoted())
  }
}

fn save_ranking(destination: cli.File, document: Str, options: Options) {
  // Some clashes only show once the tree is saved, as on a disk that ignores case.
  clash = input_or_tree_at(destination, options) catch e { fail not_saved("ranking", e.unquoted()) }
  if clash is some(name) { fail not_saved("ranking", "it would overwrite {name}") }
  io.save(destination.path(), document) catch e { fail not_saved("ranking", e.unquoted()) }
}

// Names the input that saving at `destination` would replace, if there's one.
fn input_at(destination: cli.File, options: Options) -> Text? {
  claim if succeeds and result is none { spares_inputs(destination.path(), options) }

  inputs = options.inputs()
  for done, input in inputs {
    invariant every earlier in inputs[..done] { found_apart(destination.path(), earlier) }

    if io.is_same_file(destination.path(), input.path()) { return input.text() }
  }

  none
}

fn input_or_tree_at(destination: cli.File, options: Options) -> Text? {
  if input_at(destination, options) is some(name) { return name }
  out = try options.out
  if io.is_same_file(destination.path(), out.path()) { tree_in(out) } else { none }
}

// Unlike `io.is_same_file`, this can tell before the file exists.
fn is_same_place(first: cli.File, second: cli.File) -> Bool {
  io.is_within(first.path(), second.path()) and io.is_within(second.path(), first.path())
}

// These are only ever added to, even if the shell has sent them to a file.
fn is_output_stream(out: cli.File) -> Bool {
  out.text() is "/dev/stdout" | "/dev/stderr" | "/dev/fd/1" | "/dev/fd/2"
}

// Fails if saving to `out` would replace anything but an empty file or an earlier consensus.
pub fn check_contents(out: cli.File) {
  claim if succeeds {
    is_output_stream(out)
      or (last io.stat(out.path()) returned found and found?.kind != :file)
      or (last read_file(out) returned held
        and (held.is_empty()
          or (last PhyloXml.read(held, _) returned found_trees
            and export.is_consensus(found_trees))))
  }

  if is_output_stream(out) { return }
  stat = io.stat(out.path()) catch e { fail unreadable(e) }
  if stat?.kind != :file { return }

  contents = read_file(out)
  if contents.is_empty() { return }
  is_consensus = export.is_consensus(trees_in(contents, :variety, Synonyms.new())) catch _ { false }
  if not is_consensus {
    fail would_overwrite("--out", "{out.text()}, which isn't an earlier consensus")
  }
}

fn tree_in(out: cli.File) -> Text { "the tree in {out.text()}" }

fn would_overwrite(option: Str, name: Str) -> Failure {
  Failure { cause: :bad_argument, message: "{option} would overwrite {name}" }
}

fn not_saved(output: Str, reason: Str) -> Failure {
  Failure { cause: :output_lost, message: "the {output} wasn't saved: {reason}" }
}
