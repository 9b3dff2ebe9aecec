// The command. It's the only module that touches files.
import cli
import io
import system
import ./consensus { Consensus }
import ./export
import ./names { Synonyms }
import ./phyloxml { PhyloXml, Phylogeny }
import ./ranking { Ranking }
import ./report
import ./tally { Tally }
import ./trimming { Trimmed }

type Files = List<cli.File> where it.size > 0

// Combines phyloXML trees of plant varieties into the groupings that most of them support.
data Options {
  files: Files,         // phyloXML files, each with one tree or more
  synonyms: cli.File?,  // CSV rows of a preferred name and then its synonyms
  out: cli.File?,       // also save the consensus tree here, as phyloXML
}

Options is cli.Cli {
  files as "FILE", synonyms as "-s --synonyms FILE", out as "-o --out FILE"
}

table Cause     | exit_code: u8 {
  invalid_input | 1
  bad_argument  | 2
  output_lost   | 3
}

type Failure { cause: Cause, message: Text }

fn invalid_input(take message: Text) -> Failure { Failure { cause: :invalid_input, message } }

// Fails if saving to `out` would replace the input.
fn protect_input(out: cli.File, input: cli.File) {
  is_input = io.is_same_file(out.path(), input.path()) catch e {
    fail Failure { cause: :bad_argument, message: "{e.unquoted()}" }
  }

  if is_input {
    fail Failure { cause: :bad_argument, message: "--out would overwrite {input.text()}" }
  }
}

fn read_file(file: cli.File) -> List<u8> {
  io.read(file.path()) catch e {
    fail Failure { cause: :bad_argument, message: "{e.unquoted()}" }
  }
}

fn read_synonyms(file: cli.File) -> Synonyms {
  contents = read_file(file)
  Synonyms.parse(contents) catch e { fail invalid_input("{file.text()}: {e.reason}") }
}

fn read_trees(files: [cli.File], synonyms: Synonyms) -> Trimmed {
  var phylogenies = List<Phylogeny>(), origins = List<Text>()
  for file in files {
    document = read_file(file)
    found = PhyloXml.read(document) catch e { fail invalid_input("{file.text()}: {e.reason}") }
    for index in 0..found.size { origins.push("{file.text()}: tree {index + 1}") }
    phylogenies.append(found)
  }

  trimming.trim(phylogenies, synonyms) catch problem {
    fail invalid_input(match problem {
      :nothing_shared => "no variety is in every tree"
      :repeated(tree, name) => "{origins[tree]} has {name} in more than one place"
    })
  }
}

fn run(options: Options) {
  if options.out is some(out) {
    for file in options.files { protect_input(out, file) }
    if options.synonyms is some(file) { protect_input(out, file) }
  }

  synonyms = if options.synonyms is some(file) { read_synonyms(file) } else { Synonyms.new() }
  trimmed = read_trees(options.files, synonyms)
  tally = Tally.of(trimmed.trees, trimmed.shared.size)
  consensus = Consensus.of(tally)
  ranking = Ranking.of(tally)

  if options.out is some(out) {
    document = export.document(consensus, trimmed)
    io.save_or_print(out.path(), add => add(document)) catch e {
      fail Failure { cause: :output_lost, message: "the tree wasn't saved: {e.unquoted()}" }
    }
  }

  sections: List<Text> = [
    report.summary(trimmed),
    report.drawing(consensus, trimmed),
    report.agreement(ranking, trimmed),
  ]
  io.with_stdout(add => add(sections.join("\n"))) catch e {
    fail Failure { cause: :output_lost, message: "the report is incomplete: {e.unquoted()}" }
  }
}

fn main() -> u8 {
  options = cli.read<Options>("consensus") catch e { return cli.report(e) }
  run(options) catch failure {
    return io.report(failure.cause.exit_code, "consensus: {system.unquoted_line(failure.message)}")
  }

  0
}
