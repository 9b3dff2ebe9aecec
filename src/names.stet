// Decides which names mean the same variety.
import unicode

// Two names are the same if they differ only in case, in spacing, or in underscores for spaces,
// which is how trees that came from Newick files spell them.
pub fn key(name: Str) -> Text {
  unicode.name_key(unicode.words(name.replace("_", " ")).join(" "))
}

expect key("Chinese_Spring") == key(" chinese  SPRING")
expect key("Mu\u{308}ller") == key("MÜLLER")
expect key("Muller") != key("Müller")
expect key("IR 64") != key("IR64")
