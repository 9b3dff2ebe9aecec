expect spelling_key("Chinese_Spring") == spelling_key(" chinese  SPRING")
expect spelling_key("Mu\u{308}ller") == spelling_key("MÜLLER")
expect spelling_key("Muller") != spelling_key("Müller")
expect spelling_key("IR 64") != spelling_key("IR64")

fn refusal(contents: [u8]) -> Text {
  _ = Synonyms.parse(contents) catch e { return e.reason }
  "accepted"
}

test "every name in a row means the first, however it's spelled" {
  synonyms = Synonyms.parse("\u{feff}Syrah, Shiraz,,\r\n\n,,\nsyrah,\"Hermitage, red\"\nGamay\n")
  expect synonyms.preferred_name(each("SYRAH", "shiraz", "Hermitage,_red")) == "Syrah"
  expect synonyms.key("Shiraz") == synonyms.key("Syrah")
  expect synonyms.key("Gamay") != synonyms.key("Syrah")
  expect synonyms.preferred_name("Merlot") is none
}

test "files that were joined are read, even if the second begins with a quote" {
  synonyms = Synonyms.parse("\u{feff}a,b\n\u{feff}\"c, d\",e\n")
  expect synonyms.preferred_name("e") == "c, d"
}

test "a name can't belong to two varieties" {
  expect refusal("a,x\nb,X") == "line 2: X is listed under both a and b"
  expect refusal("a,b\nb,c") == "line 2: b is listed under both a and b"
  expect refusal("b,c\na,b") == "line 2: b is listed under both b and a"
}

test "a file that can't be what was meant is refused" {
  expect refusal([0xff]) == "it isn't UTF-8"
  expect refusal("a,b\n,c") == "line 2: the preferred name is missing"
  expect refusal("a\u{1},b") == "line 1: the preferred name has a character that XML can't hold"
  expect refusal(each("", "a;b\nc;d")) == "no line has two names with a comma between"
  expect refusal("a,b\n\"c,d").contains("line 2")
}

test "no file crashes the reader" (text: Text) { _ = refusal(text) }

// With so few names, rows often share one. Each has two spellings.
data Name { letter: Letter, is_capital: Bool }
type Letter = a | b | c | d | e | f
data Listing { preferred: Name, synonym: Name }
type Listings = List<Listing> where 1 <= it.size <= 4

fn Name.text(self) -> Text {
  if @is_capital { @letter.name.upper_ascii() } else { @letter.name }
}

// The varieties that a name is listed under.
fn owners(listings: [Listing], letter: Letter) -> List<Letter> {
  rows = listings.filter(row => row.preferred.letter == letter or row.synonym.letter == letter)
  Set.of(rows.map(row => row.preferred.letter)).keys()
}

test "names are joined just as they're listed, or else refused" (listings: Listings) {
  contents = listings.map(row => "{row.preferred.text()},{row.synonym.text()}\n").join("")
  if Letter.all.any(letter => owners(listings, letter).size > 1) {
    expect refusal(contents).contains("is listed under both")
    return
  }

  synonyms = Synonyms.parse(contents)
  for letter in Letter.all {
    variety = owners(listings, letter).first() else letter
    expect synonyms.key(letter.name) == variety.name
    expect synonyms.key(letter.name.upper_ascii()) == variety.name
  }
}

table Glyph | text: Str  | base: Str | lower: Str {
  space     | " d"       | " d"      | " d"
  d         | "d"        | "d"       | "d"
  e         | "e"        | "e"       | "e"
  acute     | "É"        | "e"       | "é"
  combining | "e\u{301}" | "e"       | "é"
  grave     | "è"        | "e"       | "è"
  f         | "F"        | "f"       | "f"
}

type Ending = List<Glyph> where it.size <= 3

test "an accent tells names apart, but their letters decide the order" (endings: [Ending; 2]) {
  keys = endings.map(ending => Synonyms.new().key("v" + ending.map(glyph => glyph.text).join("")))
  bases = endings.map(ending => ending.map(glyph => glyph.base).join(""))
  lowered = endings.map(ending => ending.map(glyph => glyph.lower).join(""))
  expect (keys[0] == keys[1]) == (lowered[0] == lowered[1])
  if bases[0] != bases[1] { expect (keys[0] < keys[1]) == (bases[0] < bases[1]) }
}
