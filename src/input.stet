// Reads the files that the command line names, and analyzes their trees as it asks.
import cli
import io
import ./analysis { Analysis }
import ./census { first_unknown }
import ./export
import ./failure { Failure, invalid_input, unreadable }
import ./names { Synonyms, without_invisibles }
import ./options { Options }
import ./phyloxml { NamedRoot, PhyloXml, Phylogeny }
import ./species { check_species }

pub fn read_file(file: cli.File) -> List<u8> {
  io.read(file.path()) catch e { fail unreadable(e) }
}

pub fn read_synonyms(file: cli.File) -> Synonyms {
  claim before Synonyms.parse(parsed) { last read_file(file) returned bytes and parsed == bytes }
  claim if succeeds { last Synonyms.parse returned listed and result == listed }

  contents = read_file(file)
  Synonyms.parse(contents) catch e { fail invalid_input("{file.text()}: {e.reason}") }
}

// `origins` says where each tree came from, and `earlier` names each file that's a consensus.
pub data Input { phylogenies: List<Phylogeny>, origins: List<Text>, earlier: List<Text> }

pub fn trees_in(document: [u8], named_root: NamedRoot, synonyms: Synonyms) -> List<Phylogeny> {
  phylogenies = PhyloXml.read(document, named_root)
  check_species(phylogenies, synonyms)
  phylogenies
}

pub fn read_trees(files: [cli.File], named_root: NamedRoot, synonyms: Synonyms) -> Input {
  // Each file is read once, in order, and each tree that's found is kept once.
  claim if succeeds {
    PhyloXml.read.calls.size == files.size and result.phylogenies == trees_found()
  }

  claim before read_file(file) { files.get(PhyloXml.read.calls.size) == file }
  claim before PhyloXml.read(document, roots_as) {
    read_file.calls.size == PhyloXml.read.calls.size + 1
      and last read_file returned contents
      and document == contents
      and roots_as == named_root
  }

  // No result rests on just some of the files.
  claim if succeeds {
    read_file never failed and PhyloXml.read never failed and check_species never failed
  }

  var phylogenies = List<Phylogeny>(), origins = List<Text>(), earlier = List<Text>()
  for file in files {
    document = read_file(file)
    found = trees_in(document, named_root, synonyms) catch e {
      fail invalid_input("{file.text()}: {e.reason}")
    }

    if export.is_consensus(found) { earlier.push(file.text()) }
    for index in 0..found.size { origins.push("{file.text()}: tree {index + 1}") }
    phylogenies.append(found)
  }

  Input { phylogenies, origins, earlier }
}

spec fn trees_found() -> [Phylogeny] { PhyloXml.read.calls.flat_map(call => call.result else []) }

pub fn analyze(input: Input, synonyms: Synonyms, options: Options) -> Analysis {
  without = options.without.map(name => without_invisibles(name))
  if first_unknown(without, input.phylogenies, synonyms) is some(name) {
    fail Failure { cause: :bad_argument, message: "--without: no tree has \"{name}\"" }
  }

  asked = without.map(name => synonyms.key(name))
  Analysis.of(input.phylogenies, synonyms, asked, options.prune) catch problem {
    fail invalid_input(match problem {
      :nothing_shared => "no variety is in every tree"
      :too_few_remain => "--without leaves fewer than two varieties"
      :repeated(tree, name) => "{input.origins[tree]} has {name} in more than one place"
    })
  }
}
