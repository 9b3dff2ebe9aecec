// The command. It's the only module that touches files.
import cli
import io
import system
import ./analysis { Analysis }
import ./census { common_root, first_unknown, have_same_root }
import ./export
import ./names { Synonyms, without_invisibles }
import ./phyloxml { NamedRoot, PhyloXml, Phylogeny }
import ./report
import ./species { check_species }
import ./spreadsheet

type Files = List<cli.File> where it.size > 0

type CsvFile = cli.File
  where it.text().lower_ascii().ends_with(".csv"), "the name has to end in .csv"

// Combines phyloXML trees of plant varieties into the groupings that most of them support.
data Options {
  files: Files,            // phyloXML files, each with one tree or more
  synonyms: cli.File?,     // CSV rows of a preferred name and then its synonyms
  out: cli.File?,          // also save the consensus tree here, as phyloXML
  ranking: CsvFile?,       // also save the ranking here, as CSV
  named_root: NamedRoot?,  // what the name on a root with one branch is
  without: List<Text>,     // set this variety aside
  prune: Bool,             // then set more aside, while that raises the total support
}

Options is cli.Cli {
  files as "FILE",
  synonyms as "-s --synonyms FILE",
  out as "-o --out FILE",
  ranking as "--ranking FILE",
  named_root as "--named-root",
  without as "--without NAME"
}

// Returns every file that the run reads its data from.
fn Options.inputs(self) -> List<cli.File> {
  var inputs: List<cli.File> = copy @files
  if @synonyms is some(file) { inputs.push(file) }
  inputs
}

table Cause     | exit_code: u8 {
  invalid_input | 1
  bad_argument  | 2
  output_lost   | 3
}

type Failure { cause: Cause, message: Text }

fn invalid_input(take message: Text) -> Failure { Failure { cause: :invalid_input, message } }

fn unreadable(error: io.Error) -> Failure {
  Failure { cause: :bad_argument, message: "{error.unquoted()}" }
}

// The only ways that a file is changed are one save of the tree, and then one of the ranking.
claim never uses files except [files.read, io.save_or_print, io.save]

claim before io.save_or_print(_, _) inside run {
  not io.save_or_print called and not io.save called
}

claim before io.save(_, _, _) inside run { not io.save called }

// The system said that these are two different files, or that one is missing.
spec fn found_apart(out: Path, input: cli.File) -> Bool {
  any io.is_same_file(first, second) returned is_same {
    first == out and second == input.path() and not is_same
  }
}

// Saving there replaces none of the run's inputs. It lists them itself, so that a slip in
// `Options.inputs` would break the claims.
spec fn spares_inputs(destination: Path, options: Options) -> Bool {
  (every file in options.files { found_apart(destination, file) })
    and if options.synonyms is some(file) { found_apart(destination, file) }
}

// Refuses the run if either save would replace a file that it mustn't.
fn check_destinations(options: Options) {
  if options.out is some(out) { check_tree_destination(out, options) }
  if options.ranking is some(ranking) { check_ranking_destination(ranking, options) }
}

fn check_tree_destination(destination: cli.File, options: Options) {
  clash = input_at(destination, options) catch e { fail unreadable(e) }
  if clash is some(name) { fail would_overwrite("--out", name) }
  check_contents(destination)
}

fn check_ranking_destination(destination: cli.File, options: Options) {
  if options.out is some(out) and (is_same_place(destination, out) catch _ { false }) {
    fail would_overwrite("--ranking", tree_in(out))
  }

  clash = input_or_tree_at(destination, options) catch _ { none }
  if clash is some(name) { fail would_overwrite("--ranking", name) }
}

fn save_tree(destination: cli.File, document: Str) {
  // A large study takes long enough for a file to have been put there meanwhile.
  check_contents(destination)
  io.save_or_print(destination.path(), add => add(document)) catch e {
    fail not_saved("tree", e.unquoted())
  }
}

fn save_ranking(destination: cli.File, document: Str, options: Options) {
  // Some clashes only show once the tree is saved, as on a disk that ignores case.
  clash = input_or_tree_at(destination, options) catch e { fail not_saved("ranking", e.unquoted()) }
  if clash is some(name) { fail not_saved("ranking", "it would overwrite {name}") }
  io.save(destination.path(), document) catch e { fail not_saved("ranking", e.unquoted()) }
}

// Names the input that saving at `destination` would replace, if there's one.
fn input_at(destination: cli.File, options: Options) -> Text? {
  claim if succeeds and result is none { spares_inputs(destination.path(), options) }

  inputs = options.inputs()
  for done, input in inputs {
    invariant every earlier in inputs[..done] { found_apart(destination.path(), earlier) }

    if io.is_same_file(destination.path(), input.path()) { return input.text() }
  }

  none
}

fn input_or_tree_at(destination: cli.File, options: Options) -> Text? {
  if input_at(destination, options) is some(name) { return name }
  out = try options.out
  if io.is_same_file(destination.path(), out.path()) { tree_in(out) } else { none }
}

// Unlike `io.is_same_file`, this can tell before the file exists.
fn is_same_place(first: cli.File, second: cli.File) -> Bool {
  io.is_within(first.path(), second.path()) and io.is_within(second.path(), first.path())
}

// These are only ever added to, even if the shell has sent them to a file.
fn is_output_stream(out: cli.File) -> Bool {
  out.text() is "/dev/stdout" | "/dev/stderr" | "/dev/fd/1" | "/dev/fd/2"
}

// Fails if saving to `out` would replace anything but an empty file or an earlier consensus.
fn check_contents(out: cli.File) {
  claim if succeeds {
    is_output_stream(out)
      or (last io.stat(out.path()) returned found and found?.kind != :file)
      or (last read_file(out) returned held
        and (held.is_empty()
          or (last PhyloXml.read(held, _) returned found_trees
            and export.is_consensus(found_trees))))
  }

  if is_output_stream(out) { return }
  stat = io.stat(out.path()) catch e { fail unreadable(e) }
  if stat?.kind != :file { return }

  contents = read_file(out)
  if contents.is_empty() { return }
  is_consensus = export.is_consensus(trees_in(contents, :variety, Synonyms.new())) catch _ { false }
  if not is_consensus {
    fail would_overwrite("--out", "{out.text()}, which isn't an earlier consensus")
  }
}

fn tree_in(out: cli.File) -> Text { "the tree in {out.text()}" }

fn would_overwrite(option: Str, name: Str) -> Failure {
  Failure { cause: :bad_argument, message: "{option} would overwrite {name}" }
}

fn not_saved(output: Str, reason: Str) -> Failure {
  Failure { cause: :output_lost, message: "the {output} wasn't saved: {reason}" }
}

fn read_file(file: cli.File) -> List<u8> {
  io.read(file.path()) catch e { fail unreadable(e) }
}

fn read_synonyms(file: cli.File) -> Synonyms {
  claim before Synonyms.parse(parsed) { last read_file(file) returned bytes and parsed == bytes }
  claim if succeeds { last Synonyms.parse returned listed and result == listed }

  contents = read_file(file)
  Synonyms.parse(contents) catch e { fail invalid_input("{file.text()}: {e.reason}") }
}

// `origins` says where each tree came from, and `earlier` names each file that's a consensus.
data Input { phylogenies: List<Phylogeny>, origins: List<Text>, earlier: List<Text> }

fn trees_in(document: [u8], named_root: NamedRoot, synonyms: Synonyms) -> List<Phylogeny> {
  phylogenies = PhyloXml.read(document, named_root)
  check_species(phylogenies, synonyms)
  phylogenies
}

fn read_trees(files: [cli.File], named_root: NamedRoot, synonyms: Synonyms) -> Input {
  // Each file is read once, in order, and each tree that's found is kept once.
  claim if succeeds {
    PhyloXml.read.calls.size == files.size and result.phylogenies == trees_found()
  }

  claim before read_file(file) { files.get(PhyloXml.read.calls.size) == file }
  claim before PhyloXml.read(document, roots_as) {
    read_file.calls.size == PhyloXml.read.calls.size + 1
      and last read_file returned contents
      and document == contents
      and roots_as == named_root
  }

  // No result rests on just some of the files.
  claim if succeeds {
    read_file never failed and PhyloXml.read never failed and check_species never failed
  }

  var phylogenies = List<Phylogeny>(), origins = List<Text>(), earlier = List<Text>()
  for file in files {
    document = read_file(file)
    found = trees_in(document, named_root, synonyms) catch e {
      fail invalid_input("{file.text()}: {e.reason}")
    }

    if export.is_consensus(found) { earlier.push(file.text()) }
    for index in 0..found.size { origins.push("{file.text()}: tree {index + 1}") }
    phylogenies.append(found)
  }

  Input { phylogenies, origins, earlier }
}

spec fn trees_found() -> [Phylogeny] { PhyloXml.read.calls.flat_map(call => call.result else []) }

fn analyze(input: Input, synonyms: Synonyms, options: Options) -> Analysis {
  without = options.without.map(name => without_invisibles(name))
  if first_unknown(without, input.phylogenies, synonyms) is some(name) {
    fail Failure { cause: :bad_argument, message: "--without: no tree has \"{name}\"" }
  }

  asked = without.map(name => synonyms.key(name))
  Analysis.of(input.phylogenies, synonyms, asked, options.prune) catch problem {
    fail invalid_input(match problem {
      :nothing_shared => "no variety is in every tree"
      :too_few_remain => "--without leaves fewer than two varieties"
      :repeated(tree, name) => "{input.origins[tree]} has {name} in more than one place"
    })
  }
}

fn run(options: Options) {
  // An input is never overwritten.
  claim before io.save_or_print(destination, _) {
    destination is some(path) and spares_inputs(path, options)
  }

  // Nor is any other file, unless it's empty or an earlier consensus.
  claim before io.save_or_print(destination, _) {
    last check_contents(checked) returned _ and destination == checked.path()
  }

  // The ranking replaces no input either. It's saved after the tree, and not over it.
  claim before io.save(path, _, _) { spares_inputs(path, options) }
  claim before io.save(path, _, _) {
    if options.out is some(out) {
      io.save_or_print(out.path(), _) returned _
        and after io.save_or_print(_, _) returned _ { found_apart(path, out) }
    }
  }

  // A refused run saves nothing.
  claim if fails Failure { cause: :invalid_input | :bad_argument, .. } {
    io.save_or_print never called and io.save never called
  }

  // The analysis is of all the trees in the files that were named.
  claim before read_trees(files, _, _) { files == options.files }
  claim before Analysis.of(phylogenies, _, _, _) {
    last read_trees returned input and phylogenies == input.phylogenies
  }

  // Its synonyms are those in the file that was named, and with no file there are none.
  claim before read_synonyms(file) { options.synonyms == file }
  claim before Analysis.of(_, used, _, _) {
    if options.synonyms is none {
      used == Synonyms.new()
    } else {
      last read_synonyms returned listed and used == listed
    }
  }

  // Roots are read as --named-root says. Without it, a name that's on them all gives no result.
  claim before read_trees(_, named_root, _) { named_root == (options.named_root else :variety) }
  claim before Analysis.of(phylogenies, used, _, _) {
    if have_same_root(phylogenies, used) { options.named_root is not none }
  }

  // It prunes only with --prune, and asks for nothing without --without.
  claim before Analysis.of(_, _, asked, should_prune) {
    should_prune == options.prune and asked.size == options.without.size
  }

  // With --out, a run succeeds only if a file was saved there.
  claim if succeeds and options.out is some(out) { io.save_or_print(out.path(), _) returned _ }

  // With --ranking, a run begins its report, or succeeds, only once the ranking was saved there.
  claim before report.summary(_, _) {
    if options.ranking is some(file) { io.save(file.path(), _, _) returned _ }
  }

  claim if succeeds and options.ranking is some(file) { io.save(file.path(), _, _) returned _ }

  // What's printed and saved is that analysis.
  claim before io.save(path, saved, _) {
    options.ranking is some(file)
      and path == file.path()
      and last Analysis.of returned analysis
      and saved
        == spreadsheet.document(report.ranking_table(analysis.ranking, analysis.trimmed)).bytes
  }

  claim before export.document(consensus, trimmed, set_aside) {
    last Analysis.of returned analysis
      and consensus == analysis.consensus
      and trimmed == analysis.trimmed
      and set_aside == analysis.set_aside
  }

  claim before report.places(set_aside, trimmed) {
    last Analysis.of returned analysis
      and set_aside == analysis.set_aside
      and trimmed == analysis.trimmed
  }

  claim before report.drawing(consensus, trimmed) {
    last Analysis.of returned analysis
      and consensus == analysis.consensus
      and trimmed == analysis.trimmed
  }

  claim before report.agreement(ranking, trimmed) {
    last Analysis.of returned analysis
      and ranking == analysis.ranking
      and trimmed == analysis.trimmed
  }

  check_destinations(options)
  synonyms = if options.synonyms is some(file) { read_synonyms(file) } else { Synonyms.new() }
  trees = read_trees(options.files, options.named_root else :variety, synonyms)
  if options.named_root is none and common_root(trees.phylogenies, synonyms) is some(name) {
    fail invalid_input(
      "every tree has a root named {name} with one branch, so say which that is, with"
        + " --named-root label or --named-root variety"
    )
  }

  Analysis { trimmed, consensus, ranking, rounds: _, set_aside } = analyze(trees, synonyms, options)

  if options.out is some(out) {
    save_tree(out, export.document(consensus, trimmed, set_aside))
  }

  if options.ranking is some(destination) {
    save_ranking(destination, spreadsheet.document(report.ranking_table(ranking, trimmed)), options)
  }

  var sections: List<Text> = [report.summary(trimmed, trees.earlier)]
  if not set_aside.is_empty() { sections.push(report.places(set_aside, trimmed)) }
  sections.push(report.drawing(consensus, trimmed))
  sections.push(report.agreement(ranking, trimmed))
  io.with_stdout(add => add(sections.join("\n"))) catch e {
    fail Failure { cause: :output_lost, message: "the report is incomplete: {e.unquoted()}" }
  }
}

fn main() -> u8 {
  options = cli.read<Options>("consensus", reject_repeats: true) catch e { return cli.report(e) }
  run(options) catch failure {
    return io.report(failure.cause.exit_code, "consensus: {system.unquoted_line(failure.message)}")
  }

  0
}
