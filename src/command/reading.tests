// Tree files that are refused, and what is passed over in the others.
import server/scenarios { run_command, write_file }
import ../main { refusal, with_tool }
import ../samples { clades_of, document_of }

test "input that can't be used is refused, with where the trouble is" with scenarios {
  with_tool(() => {
    write_file("empty.xml", "<phyloxml/>")
    write_file("other.xml", document_of(["(pq)"]))
    write_file("twice.xml", document_of(["(abc)", "((ab)(ca))"]))
    expect run_command("one.xml empty.xml") == refusal(1, "empty.xml: it has no <phylogeny>")
    expect run_command("one.xml other.xml") == refusal(1, "no variety is in every tree")
    expect run_command("one.xml twice.xml")
      == refusal(1, "twice.xml: tree 2 has a in more than one place")
    expect run_command("absent.xml") == refusal(2, "absent.xml: no such file or folder")
    expect run_command("").exit_code == 2
  })
}

test "a tree or a branch that would be skipped gets its file refused" with scenarios {
  with_tool(() => {
    first = "<phylogeny>{clades_of("((AB)(CD))")}</phylogeny>"
    second = "<phylogeny>{clades_of("((AC)(BD))")}</phylogeny>"
    nodes = "<node><node><name>E</name></node><node><name>F</name></node></node>"
    (trees, reason) = each(
      (
        first + second.replace("<phylogeny>", `<phylogeny xmlns="http://www.phyloXML.org">`),
        "it has <\{http://www.phyloXML.org}phylogeny>, but phyloXML's namespace is"
          + " \{http://www.phyloxml.org}",
      ),
      (
        first + second.replace("phy", "Phy").replace("clade", "Clade").replace("name", "Name"),
        "it has <Phylogeny>, which phyloXML doesn't define",
      ),
      (
        first.replace("</clade></phylogeny>", "{nodes}</clade></phylogeny>"),
        "it has <name> inside <node>, which phyloXML doesn't define",
      ),
    )
    write_file("trees.xml", `<phyloxml xmlns="http://www.phyloxml.org">` + trees + "</phyloxml>")
    expect run_command("trees.xml") == refusal(1, "trees.xml: {reason}")
  })
}

test "other unknown elements, and other programs' own, change nothing" with scenarios {
  with_tool(() => {
    plain = document_of(["((AB)(CD))"])
    extras = "<chart><content>3</content></chart><sequence><name>rbcL</name></sequence>"
      + `<x:breeder xmlns:x="urn:other"><name>Husfeld</name></x:breeder>`
    write_file("plain.xml", plain)
    write_file("trees.xml", plain.replace("</clade></phylogeny>", "{extras}</clade></phylogeny>"))
    result = run_command("trees.xml")
    expect result.exit_code == 0 and result == run_command("plain.xml")
  })
}
