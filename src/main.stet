// The command. Only input.stet reads files' contents, and only output.stet saves any.
import cli
import io
import system
import ./analysis { Analysis }
import ./census { common_root, have_same_root }
import ./export
import ./failure { Failure, invalid_input }
import ./input { analyze, read_synonyms, read_trees }
import ./names { Synonyms }
import ./options { Options }
import ./output {
  check_contents, check_destinations, found_apart, save_ranking, save_tree, spares_inputs,
}
import ./report
import ./spreadsheet

// The only ways that a file is changed are one save of the tree, and then one of the ranking.
claim never uses files except [files.read, io.save_or_print, io.save]

claim before io.save_or_print(_, _) inside run {
  not io.save_or_print called and not io.save called
}

claim before io.save(_, _, _) inside run { not io.save called }

fn run(options: Options) {
  // An input is never overwritten.
  claim before io.save_or_print(destination, _) {
    destination is some(path) and spares_inputs(path, options)
  }

  // Nor is any other file, unless it's empty or an earlier consensus.
  claim before io.save_or_print(destination, _) {
    last check_contents(checked) returned _ and destination == checked.path()
  }

  // The ranking replaces no input either. It's saved after the tree, and not over it.
  claim before io.save(path, _, _) { spares_inputs(path, options) }
  claim before io.save(path, _, _) {
    if options.out is some(out) {
      io.save_or_print(out.path(), _) returned _
        and after io.save_or_print(_, _) returned _ { found_apart(path, out) }
    }
  }

  // A refused run saves nothing.
  claim if fails Failure { cause: :invalid_input | :bad_argument, .. } {
    io.save_or_print never called and io.save never called
  }

  // The analysis is of all the trees in the files that were named.
  claim before read_trees(files, _, _) { files == options.files }
  claim before Analysis.of(phylogenies, _, _, _) {
    last read_trees returned input and phylogenies == input.phylogenies
  }

  // Its synonyms are those in the file that was named, and with no file there are none.
  claim before read_synonyms(file) { options.synonyms == file }
  claim before Analysis.of(_, used, _, _) {
    if options.synonyms is none {
      used == Synonyms.new()
    } else {
      last read_synonyms returned listed and used == listed
    }
  }

  // Roots are read as --named-root says. Without it, a name that's on them all gives no result.
  claim before read_trees(_, named_root, _) { named_root == (options.named_root else :variety) }
  claim before Analysis.of(phylogenies, used, _, _) {
    if have_same_root(phylogenies, used) { options.named_root is not none }
  }

  // It prunes only with --prune, and asks for nothing without --without.
  claim before Analysis.of(_, _, asked, should_prune) {
    should_prune == options.prune and asked.size == options.without.size
  }

  // With --out, a run succeeds only if a file was saved there.
  claim if succeeds and options.out is some(out) { io.save_or_print(out.path(), _) returned _ }

  // With --ranking, a run begins its report, or succeeds, only once the ranking was saved there.
  claim before report.summary(_, _) {
    if options.ranking is some(file) { io.save(file.path(), _, _) returned _ }
  }

  claim if succeeds and options.ranking is some(file) { io.save(file.path(), _, _) returned _ }

  // What's printed and saved is that analysis.
  claim before io.save(path, saved, _) {
    options.ranking is some(file)
      and path == file.path()
      and last Analysis.of returned analysis
      and saved
        == spreadsheet.document(report.ranking_table(analysis.ranking, analysis.trimmed)).bytes
  }

  claim before export.document(consensus, trimmed, set_aside) {
    last Analysis.of returned analysis
      and consensus == analysis.consensus
      and trimmed == analysis.trimmed
      and set_aside == analysis.set_aside
  }

  claim before report.places(set_aside, trimmed) {
    last Analysis.of returned analysis
      and set_aside == analysis.set_aside
      and trimmed == analysis.trimmed
  }

  claim before report.drawing(consensus, trimmed) {
    last Analysis.of returned analysis
      and consensus == analysis.consensus
      and trimmed == analysis.trimmed
  }

  claim before report.agreement(ranking, trimmed) {
    last Analysis.of returned analysis
      and ranking == analysis.ranking
      and trimmed == analysis.trimmed
  }

  check_destinations(options)
  synonyms = if options.synonyms is some(file) { read_synonyms(file) } else { Synonyms.new() }
  trees = read_trees(options.files, options.named_root else :variety, synonyms)
  if options.named_root is none and common_root(trees.phylogenies, synonyms) is some(name) {
    fail invalid_input(
      "every tree has a root named {name} with one branch, so say which that is, with"
        + " --named-root label or --named-root variety"
    )
  }

  Analysis { trimmed, consensus, ranking, rounds: _, set_aside } = analyze(trees, synonyms, options)

  if options.out is some(out) {
    save_tree(out, export.document(consensus, trimmed, set_aside))
  }

  if options.ranking is some(destination) {
    save_ranking(destination, spreadsheet.document(report.ranking_table(ranking, trimmed)), options)
  }

  var sections: List<Text> = [report.summary(trimmed, trees.earlier)]
  if not set_aside.is_empty() { sections.push(report.places(set_aside, trimmed)) }
  sections.push(report.drawing(consensus, trimmed))
  sections.push(report.agreement(ranking, trimmed))
  io.with_stdout(add => add(sections.join("\n"))) catch e {
    fail Failure { cause: :output_lost, message: "the report is incomplete: {e.unquoted()}" }
  }
}

fn main() -> u8 {
  options = cli.read<Options>("consensus", reject_repeats: true) catch e { return cli.report(e) }
  run(options) catch failure {
    return io.report(failure.cause.exit_code, "consensus: {system.unquoted_line(failure.message)}")
  }

  0
}
