// Reads the files that the command line names, and analyzes their trees as it asks.
import cli
import io
import ./analysis { Analysis }
import ./census { common_root, first_unknown, have_same_root }
import ./export
import ./failure { Failure, invalid_input, unreadable }
import ./names { Synonyms, without_invisibles }
import ./options { Options }
import ./phyloxml { NamedRoot, PhyloXml, Phylogeny }
import ./species { check_species }

// `earlier` names each input that's an earlier consensus.
pub data Findings { analysis: Analysis, earlier: List<Text> }

pub fn analyze_inputs(options: Options) -> Findings {
  // The analysis is of all the trees in the files that were named.
  claim before read_trees(files, _, _) { files == options.files }
  claim before Analysis.of(phylogenies, _, _, _) {
    last read_trees returned input and phylogenies == input.phylogenies
  }

  // Its synonyms are those in the file that was named, and with no file there are none.
  claim before read_synonyms(file) { options.synonyms == file }
  claim before Analysis.of(_, used, _, _) {
    if options.synonyms is none {
      used == Synonyms.new()
    } else {
      last read_synonyms returned listed and used == listed
    }
  }

  // Roots are read as --named-root says. Without it, a name that's on them all gives no result.
  claim before read_trees(_, named_root, _) { named_root == (options.named_root else :variety) }
  claim before Analysis.of(phylogenies, used, _, _) {
    if have_same_root(phylogenies, used) { options.named_root is not none }
  }

  // It prunes only with --prune, and asks for nothing without --without.
  claim before Analysis.of(_, _, asked, should_prune) {
    should_prune == options.prune and asked.size == options.without.size
  }

  synonyms = if options.synonyms is some(file) { read_synonyms(file) } else { Synonyms.new() }
  input = read_trees(options.files, options.named_root else :variety, synonyms)
  if options.named_root is none { check_roots(input.phylogenies, synonyms) }
  asked = keys_asked(options.without, input.phylogenies, synonyms)
  analysis = Analysis.of(input.phylogenies, synonyms, asked, options.prune) catch problem {
    fail invalid_input(match problem {
      :nothing_shared => "no variety is in every tree"
      :too_few_remain => "--without leaves fewer than two varieties"
      :repeated(tree, name) => "{input.origins[tree]} has {name} in more than one place"
    })
  }

  Findings { analysis, earlier: input.earlier }
}

// Fails if one name is on every root, since that may be a label or a variety.
fn check_roots(phylogenies: [Phylogeny], synonyms: Synonyms) {
  name = common_root(phylogenies, synonyms) else return
  fail invalid_input(
    "every tree has a root named {name} with one branch, so say which that is, with"
      + " --named-root label or --named-root variety"
  )
}

// Returns the key of each name that was given to --without.
fn keys_asked(without: [Text], phylogenies: [Phylogeny], synonyms: Synonyms) -> List<Text> {
  visible = without.map(name => without_invisibles(name))
  if first_unknown(visible, phylogenies, synonyms) is some(name) {
    fail Failure { cause: :bad_argument, message: "--without: no tree has \"{name}\"" }
  }

  visible.map(name => synonyms.key(name))
}

pub fn read_file(file: cli.File) -> List<u8> {
  io.read(file.path()) catch e { fail unreadable(e) }
}

fn read_synonyms(file: cli.File) -> Synonyms {
  claim before Synonyms.parse(parsed) { last read_file(file) returned bytes and parsed == bytes }
  claim if succeeds { last Synonyms.parse returned listed and result == listed }

  contents = read_file(file)
  Synonyms.parse(contents) catch e { fail invalid_input("{file.text()}: {e.reason}") }
}

// `origins` says where each tree came from, and `earlier` names each file that's a consensus.
data Input { phylogenies: List<Phylogeny>, origins: List<Text>, earlier: List<Text> }

pub fn trees_in(document: [u8], named_root: NamedRoot, synonyms: Synonyms) -> List<Phylogeny> {
  phylogenies = PhyloXml.read(document, named_root)
  check_species(phylogenies, synonyms)
  phylogenies
}

fn read_trees(files: [cli.File], named_root: NamedRoot, synonyms: Synonyms) -> Input {
  // Each file is read once, in order, and each tree that's found is kept once.
  claim if succeeds {
    PhyloXml.read.calls.size == files.size and result.phylogenies == trees_found()
  }

  claim before read_file(file) { files.get(PhyloXml.read.calls.size) == file }
  claim before PhyloXml.read(document, roots_as) {
    read_file.calls.size == PhyloXml.read.calls.size + 1
      and last read_file returned contents
      and document == contents
      and roots_as == named_root
  }

  // No result rests on just some of the files.
  claim if succeeds {
    read_file never failed and PhyloXml.read never failed and check_species never failed
  }

  var phylogenies = List<Phylogeny>(), origins = List<Text>(), earlier = List<Text>()
  for file in files {
    document = read_file(file)
    found = trees_in(document, named_root, synonyms) catch e {
      fail invalid_input("{file.text()}: {e.reason}")
    }

    if export.is_consensus(found) { earlier.push(file.text()) }
    for index in 0..found.size { origins.push("{file.text()}: tree {index + 1}") }
    phylogenies.append(found)
  }

  Input { phylogenies, origins, earlier }
}

spec fn trees_found() -> [Phylogeny] { PhyloXml.read.calls.flat_map(call => call.result else []) }
