test "it begins with a byte-order mark, and every line ends with LF" {
  expect document([["Rank", "Variety"], ["1", "Spätburgunder"]])
    == "\u{feff}Rank,Variety\n1,Spätburgunder\n"
}

fn written(name: Str) -> Text {
  document([["1", name, "0"]]).trim_prefix("\u{feff}1,").trim_suffix(",0\n")
}

test "a name that starts like a formula gets an apostrophe" {
  sign = each("=", "+", "-", "@")
  expect written(sign) == "'{sign}"
  expect written("{sign}A1") == "'{sign}A1"
  expect written("A{sign}1") == "A{sign}1"
}

test "a name with a comma or a double quote is quoted, after any apostrophe is added" {
  expect written("Pinot, clone 777") == `"Pinot, clone 777"`
  expect written(`Rosa "Peace"`) == `"Rosa ""Peace"""`
  expect written(`=SUM(1,"2")`) == `"'=SUM(1,""2"")"`
  expect written(`"=1"`) == `"""=1"""`
}

test "any other name is left as it is" {
  name = each("Pinot Noir", "'Peace'", "'=1", "a;b", "007", "3-4", "#1", `\.`, "×Fatshedera")
  expect written(name) == name
}

test "any names can be read back, and none starts a formula" (names: List<Text>) {
  rows = csv.rows(document(names.map(name => ["1", name])), ',')
  expect rows.size == names.size
  for at, name in names {
    ["1", cell] = rows[at] else panic("a row keeps its two cells")
    expect cell == name or cell == "'{name}"
    expect not ["=", "+", "-", "@"].any(sign => cell.starts_with(sign))
  }
}
