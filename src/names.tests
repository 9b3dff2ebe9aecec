expect spelling_key("Chinese_Spring") == spelling_key(" chinese  SPRING")
expect spelling_key("Mu\u{308}ller") == spelling_key("MÜLLER")
expect spelling_key("Muller") != spelling_key("Müller")
expect spelling_key("IR 64") != spelling_key("IR64")

fn refusal(contents: [u8]) -> Text {
  _ = Synonyms.parse(contents) catch e { return e.reason }
  "accepted"
}

test "every name in a row means the first, however it's spelled" {
  synonyms = Synonyms.parse("\u{feff}Syrah, Shiraz,,\r\n\n,,\nsyrah,\"Hermitage, red\"\nGamay\n")
  expect synonyms.preferred_name(each("SYRAH", "shiraz", "Hermitage,_red")) == "Syrah"
  expect synonyms.key("Shiraz") == synonyms.key("Syrah")
  expect synonyms.key("Gamay") != synonyms.key("Syrah")
  expect synonyms.preferred_name("Merlot") is none
}

test "files that were joined are read, even if the second begins with a quote" {
  synonyms = Synonyms.parse("\u{feff}a,b\n\u{feff}\"c, d\",e\n")
  expect synonyms.preferred_name("e") == "c, d"
}

test "a name can't belong to two varieties" {
  expect refusal("a,x\nb,X") == "line 2: X is listed under both a and b"
  expect refusal("a,b\nb,c") == "line 2: b is listed under both a and b"
  expect refusal("b,c\na,b") == "line 2: b is listed under both b and a"
}

test "a file that can't be what was meant is refused" {
  expect refusal([0xff]) == "it isn't UTF-8"
  expect refusal("a,b\n,c") == "line 2: the preferred name is missing"
  expect refusal("a\u{1},b") == "line 1: the preferred name has a character that XML can't hold"
  expect refusal(each("", "a|b\nc|d")) == "no line has two names with a comma between"
  expect refusal("a;b\nc;d") == "line 1: a name has a semicolon in it"
  expect refusal(each("a,b\nc\rd,e", "a,b\n\"c\";\"d\"")).contains("line 2")
  expect refusal("a,b\n\"c,d").contains("line 2")
}

test "no file crashes the reader" (text: Text) { _ = refusal(text) }

// With so few names, rows often share one. Each has two spellings.
data Name { letter: Letter, is_capital: Bool }
type Letter = a | b | c | d | e | f
data Listing { preferred: Name, synonym: Name }
type Listings = List<Listing> where 1 <= it.size <= 4

fn Name.text(self) -> Text {
  if @is_capital { @letter.name.upper_ascii() } else { @letter.name }
}

// The varieties that a name is listed under.
fn owners(listings: [Listing], letter: Letter) -> List<Letter> {
  rows = listings.filter(row => row.preferred.letter == letter or row.synonym.letter == letter)
  Set.of(rows.map(row => row.preferred.letter)).keys()
}

test "names are joined just as they're listed, or else refused" (listings: Listings) {
  contents = listings.map(row => "{row.preferred.text()},{row.synonym.text()}\n").join("")
  if Letter.all.any(letter => owners(listings, letter).size > 1) {
    expect refusal(contents).contains("is listed under both")
    return
  }

  synonyms = Synonyms.parse(contents)
  for letter in Letter.all {
    variety = owners(listings, letter).first() else letter
    expect synonyms.key(letter.name) == variety.name
    expect synonyms.key(letter.name.upper_ascii()) == variety.name
  }
}

// `inside` is what the piece is refused as, unless it's white space at an end of the name.
table Piece  | text: Str  | is_white: Bool | inside: Str {
  letter     | "x"        | false          | ""
  underscore | "_"        | false          | ""
  space      | " "        | true           | ""
  no_break   | "\u{a0}"   | true           | ""
  invisible  | "\u{200b}" | true           | ""
  semicolon  | ";"        | false          | "a semicolon"
  tab        | "\t"       | true           | "a tab"
  line_feed  | "\n"       | true           | "a line break"
  carriage   | "\r"       | true           | "a line break"
  vertical   | "\u{b}"    | true           | "a line break"
  form_feed  | "\u{c}"    | true           | "a line break"
  next_line  | "\u{85}"   | true           | "a line break"
  line       | "\u{2028}" | true           | "a line break"
  paragraph  | "\u{2029}" | true           | "a line break"
}

type Pieces = List<Piece> where it.size <= 4

fn check_name(pieces: [Piece], is_quoted: Bool) {
  name = pieces.map(piece => piece.text).join("")
  cell = if is_quoted or name.has('\n') or name.has('\r') { "\"{name}\"" } else { name }
  start = pieces.find_where(piece => not piece.is_white) else 0
  end = (pieces.find_last_where(piece => not piece.is_white) else -1) + 1
  if pieces[start..end].first_where(piece => piece.inside != "") is some(piece) {
    expect refusal(each("a,b\n\n{cell},c\n", "a,b\n\nc,d,{cell}\n", "a,b\n\n{cell}"))
      == "line 3: a name has {piece.inside} in it"
  } else {
    expect refusal("a,b\n\nc,d,{cell}\n") == "accepted"
  }
}

test "a name is refused exactly when a separator is inside it" (pieces: Pieces, is_quoted: Bool) {
  check_name(pieces, is_quoted)
  check_name([Piece.letter] + pieces + [Piece.letter], is_quoted)
}

// White space is left out, since a name is tidied of it or refused for it on other grounds.
fn check_character(c: Char) {
  if c.is_space() or c is ',' | '"' | ';' { return }
  name = each("x{c}", "{c}x", "x{c}y")
  (row, role) = each(
    ("{name},c", "the preferred name"),
    ("c,{name}", "a synonym"),
    ("c,,d,\"{name}\",e", "a synonym"),
  )

  // This is XML 1.0's rule for a character.
  is_held = c is ' '..='\u{d7ff}' | '\u{e000}'..='\u{fffd}' | '\u{10000}'..='\u{10ffff}'
  expect refusal("one,two\n\n{row}\n")
    == if is_held { "accepted" } else { "line 3: {role} has a character that XML can't hold" }
}

test "any name is refused exactly when XML can't hold it" (c: Char) { check_character(c) }

test "so is one with any control character, or at the ends of XML's ranges" {
  check_character(each(Char(u8(each(0..0xa0))), '\u{fffd}', '\u{fffe}', '\u{ffff}', '\u{10000}'))
}

test "a file is refused wherever its end turns to zero bytes" {
  var contents = copy "Syrah,Shiraz\r\n\n\"Pinot, Noir\",Spätburgunder,\"Nero\"\n".bytes
  contents[each(0..contents.size)..].fill(0)
  expect refusal(contents) != "accepted"
}

table Glyph | text: Str  | base: Str | lower: Str {
  space     | " d"       | " d"      | " d"
  d         | "d"        | "d"       | "d"
  e         | "e"        | "e"       | "e"
  acute     | "É"        | "e"       | "é"
  combining | "e\u{301}" | "e"       | "é"
  grave     | "è"        | "e"       | "è"
  f         | "F"        | "f"       | "f"
}

type Ending = List<Glyph> where it.size <= 3

test "an accent tells names apart, but their letters decide the order" (endings: [Ending; 2]) {
  keys = endings.map(ending => Synonyms.new().key("v" + ending.map(glyph => glyph.text).join("")))
  bases = endings.map(ending => ending.map(glyph => glyph.base).join(""))
  lowered = endings.map(ending => ending.map(glyph => glyph.lower).join(""))
  expect (keys[0] == keys[1]) == (lowered[0] == lowered[1])
  if bases[0] != bases[1] { expect (keys[0] < keys[1]) == (bases[0] < bases[1]) }
}
