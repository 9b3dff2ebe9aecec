// The command. Only input.stet reads files' contents, and only output.stet saves any.
import cli
import io
import system
import ./analysis { Analysis }
import ./export
import ./failure { Failure }
import ./input { analyze_inputs }
import ./options { Options }
import ./output { check_contents, check_destinations, found_apart, save_results, spares_inputs }
import ./report
import ./spreadsheet

// The only ways that a file is changed are one save of the tree, and then one of the ranking.
claim never uses files except [files.read, io.save_or_print, io.save]

claim before io.save_or_print(_, _) inside run {
  not io.save_or_print called and not io.save called
}

claim before io.save(_, _, _) inside run { not io.save called }

// No analysis is made outside the claims on `analyze_inputs`.
claim never uses Analysis.of except [analyze_inputs]

// The saved tree and the report are made from the analysis.
claim before export.document(consensus, trimmed, set_aside) inside run {
  last Analysis.of returned analysis
    and consensus == analysis.consensus
    and trimmed == analysis.trimmed
    and set_aside == analysis.set_aside
}

claim before report.places(set_aside, trimmed) inside run {
  last Analysis.of returned analysis
    and set_aside == analysis.set_aside
    and trimmed == analysis.trimmed
}

claim before report.drawing(consensus, trimmed) inside run {
  last Analysis.of returned analysis
    and consensus == analysis.consensus
    and trimmed == analysis.trimmed
}

claim before report.agreement(ranking, trimmed) inside run {
  last Analysis.of returned analysis and ranking == analysis.ranking and trimmed == analysis.trimmed
}

fn run(options: Options) {
  // The analysis is the one that the command line asks for.
  claim before analyze_inputs(given) { identical(given, options) }

  // An input is never overwritten.
  claim before io.save(path, _, _) { spares_inputs(path, options) }
  claim before io.save_or_print(destination, _) {
    destination is some(path) and spares_inputs(path, options)
  }

  // Nor does the tree replace any other file, unless it's empty or an earlier consensus.
  claim before io.save_or_print(destination, _) {
    last check_contents(checked) returned _ and destination == checked.path()
  }

  // The ranking is saved after the tree, and not over it.
  claim before io.save(path, _, _) {
    if options.out is some(out) {
      io.save_or_print(out.path(), _) returned _
        and after io.save_or_print(_, _) returned _ { found_apart(path, out) }
    }
  }

  // It's the analysis's ranking, and it goes where it was asked for.
  claim before io.save(path, saved, _) {
    options.ranking is some(file)
      and path == file.path()
      and last Analysis.of returned analysis
      and saved
        == spreadsheet.document(report.ranking_table(analysis.ranking, analysis.trimmed)).bytes
  }

  // A refused run saves nothing.
  claim if fails Failure { cause: :invalid_input | :bad_argument, .. } {
    io.save_or_print never called and io.save never called
  }

  // A run succeeds only if each file that was asked for is saved. The report waits for the ranking.
  claim if succeeds and options.out is some(out) { io.save_or_print(out.path(), _) returned _ }
  claim if succeeds and options.ranking is some(file) { io.save(file.path(), _, _) returned _ }
  claim before report.summary(_, _) {
    if options.ranking is some(file) { io.save(file.path(), _, _) returned _ }
  }

  check_destinations(options)
  findings = analyze_inputs(options)
  save_results(findings.analysis, options)
  print_report(findings.analysis, findings.earlier)
}

fn print_report(analysis: Analysis, earlier: [Text]) {
  Analysis { trimmed, consensus, ranking, rounds: _, set_aside } = analysis
  var sections: List<Text> = [report.summary(trimmed, earlier)]
  if not set_aside.is_empty() { sections.push(report.places(set_aside, trimmed)) }
  sections.push(report.drawing(consensus, trimmed))
  sections.push(report.agreement(ranking, trimmed))
  io.with_stdout(add => add(sections.join("\n"))) catch e {
    fail Failure { cause: :output_lost, message: "the report is incomplete: {e.unquoted()}" }
  }
}

fn main() -> u8 {
  options = cli.read<Options>("consensus", reject_repeats: true) catch e { return cli.report(e) }
  run(options) catch failure {
    return io.report(failure.cause.exit_code, "consensus: {system.unquoted_line(failure.message)}")
  }

  0
}
