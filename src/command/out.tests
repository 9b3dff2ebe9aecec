// Saving the tree with --out, and the files that it leaves alone.
import file_details
import sim
import server/scenarios { CommandResult, check_all_or_nothing, run_command, write_file }
import ../main { all_files, refusal, with_tool }
import ../samples { Study, document_of, document_of_newick, taxonomy }
import ./fixtures { Heading, document_with }

fn not_replaced(name: Str) -> CommandResult {
  refusal(2, "--out would overwrite {name}, which isn't an earlier consensus")
}

type Headings = List<Heading> where it.size <= 2
type Occupant = trees(Headings) | damaged(Heading, length: u16) | other(List<u8>)

fn Occupant.contents(self) -> List<u8> {
  match self {
    :trees(headings) => document_with(headings).into_bytes()
    :damaged(heading, length) => {
      whole = document_with([heading])
      copy whole.bytes[..Int(length) % whole.size]
    }
    :other(contents) => contents
  }
}

fn check_saving_over(occupant: Occupant) {
  contents = occupant.contents()
  write_file("taken.xml", contents)
  result = run_command("one.xml --out taken.xml")
  if contents.is_empty() or occupant is :trees([:consensus]) {
    expect result.exit_code == 0 and result == run_command("one.xml --out free.xml")
    expect scenarios.read_file("taken.xml") == scenarios.read_file("free.xml")
  } else {
    expect scenarios.read_file_bytes("taken.xml") == contents
    expect result == not_replaced("taken.xml")
  }
}

test "--out saves a tree that can be read again" with scenarios {
  with_tool(() => {
    expect run_command("one.xml two.xml --out saved.xml") == run_command("one.xml two.xml")
    expect run_command("saved.xml").stdout.contains("└─ 1/1\n   ├─ d\n   └─ e\n")
  })
}

test "--out never replaces an input" with scenarios {
  with_tool(() => {
    before = scenarios.read_file("two.xml")
    expect run_command("one.xml two.xml --out ./two.xml")
      == refusal(2, "--out would overwrite two.xml")
    expect scenarios.read_file("two.xml") == before
  })
}

test "--out replaces what it saved before, unless that's an input" (study: Study) with scenarios {
  with_tool(() => {
    write_file("study.xml", document_of(study.texts()))
    expect run_command("study.xml --out saved.xml").exit_code == 0
    expect run_command("saved.xml --out saved.xml") == refusal(2, "--out would overwrite saved.xml")
    expect run_command("one.xml --out saved.xml") == run_command("one.xml --out free.xml")
    expect scenarios.read_file("saved.xml") == scenarios.read_file("free.xml")
  })
}

test "--out over a consensus that's an input changes no file and creates none" with scenarios {
  with_tool(() => {
    title = "<phylogeny><name>Majority-rule consensus of 2 trees</name>"
    earlier = document_of_newick(["((Gamay,Merlot),Pinot Noir,Syrah)"])
    write_file("old.xml", earlier.replace("<phylogeny>", title))
    write_file("trees.xml", document_of_newick(["((Gamay,Pinot Noir),(Merlot,Syrah))"]))
    before = all_files()
    expect before.has("old.xml")
    expect run_command("old.xml trees.xml --out old.xml")
      == refusal(2, "--out would overwrite old.xml")
    expect all_files() == before
  })
}

test "--out with its name forgotten leaves the first tree file alone" with scenarios {
  with_tool(() => {
    before = scenarios.read_file("one.xml")
    result = run_command("--out one.xml two.xml")
    expect scenarios.read_file("one.xml") == before
    expect result == not_replaced("one.xml")
  })
}

test "--out replaces just an empty file or a consensus" (occupant: Occupant) with scenarios {
  with_tool(() => check_saving_over(occupant))
}

test "--out knows a consensus as one tree, by that tree's own name" with scenarios {
  with_tool(() => {
    heading = each(Heading.all)
    check_saving_over(:trees([heading]))
    check_saving_over(:trees([:consensus, heading]))
  })
}

test "--out leaves a consensus whose tips can't be told apart" with scenarios {
  with_tool(() => {
    tips = ["Merlot", "Syrah"].map(cultivar => "<clade>{taxonomy("Vitis", cultivar)}</clade>")
    document = document_with([:consensus]).replace("<clade/><clade/>", tips.join(""))
    check_saving_over(:other(document.into_bytes()))
  })
}

test "--out leaves a file that can't be read" with scenarios {
  with_tool(() => {
    write_file("locked.xml", each("", document_with([:consensus])))
    scenarios.main_host().edit_disk(disk => {
      with Fs, Disk, FileInfo, FileControl = edit disk { file_details.chmod("locked.xml", 0o200) }
    })

    expect run_command("one.xml --out locked.xml") == refusal(2, "locked.xml: access is denied")
  })
}

test "--out leaves a file that's put there while the trees are read" with scenarios {
  with_tool(() => {
    operation = each(1..=30)
    (result, meddling) = sim.pause_at_file_operation(
      operation,
      1m,
      () => run_command("one.xml two.xml --out saved.xml"),
      _ => {
        write_file("saved.xml", "my notes")
        write_file("two.xml", document_of(["(ab)"]))
      },
    )

    if operation == 30 { expect meddling is none }

    // A run that counts 3 trees had finished reading before the files changed.
    if not result.stdout.starts_with("3 trees") {
      expect scenarios.read_file("saved.xml") == "my notes"
      expect result == not_replaced("saved.xml")
    }
  })
}

test "a second --synonyms or --out is refused, so that the first isn't forgotten" with scenarios {
  with_tool(() => {
    write_file("red.csv", "Alpha,a\n")
    write_file("white.csv", "Beta,b\n")
    result = run_command("one.xml -s red.csv -s white.csv -o red.csv")
    expect scenarios.read_file("red.csv") == "Alpha,a\n"
    expect result == refusal(2, "--synonyms was given twice (see --help)")
    expect run_command("one.xml --out first.xml --out second.xml")
      == refusal(2, "--out was given twice (see --help)")
  })
}

test "a tree that can't be saved is reported" with scenarios {
  with_tool(() => {
    expect run_command("one.xml --out absent/saved.xml")
      == refusal(3, "the tree wasn't saved: absent/saved.xml: no such file or folder")
  })
}

test "whatever fails, the saved tree is the old one or the new one" with scenarios {
  with_tool(() => {
    write_file("saved.xml", document_with([:consensus]))
    check_all_or_nothing("one.xml two.xml --out saved.xml")
  })
}

test "a refusal leaves an earlier result as it was" with scenarios {
  with_tool(() => {
    write_file("saved.xml", document_with([:consensus]))
    write_file("bad.xml", each("<phyloxml>", document_of(["(pq)"]), document_of(["((ab)(ca))"])))
    result = run_command("one.xml bad.xml --out saved.xml")
    expect result.exit_code == 1 and result.stdout == ""
    expect scenarios.read_file("saved.xml") == document_with([:consensus])
  })
}
