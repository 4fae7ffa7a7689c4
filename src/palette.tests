import random

const rose_and_slate = """
  name,curve,400,500,700
  "Rose, Deep",absorption,1,3,0
  Slate,scattering,0.5,0.5,0.5
  Cream,reflectance,0.5,0.75,1
  "rose, deep", Scattering ,0,0,2e-1
  ,,,,
  Slate,absorption,1000000,1000000,1000000
  """

fn at(bands: Spectrum, nanometers: Int) -> F32 { bands[(nanometers - 380) / 10] }

fn mistake_in(file: [u8]) -> Text {
  _ = parse(file) catch e { return "{e.line}: {e.problem}" }
  "none"
}

test "rows are paired by name, and pigments keep the file's order" {
  palette = parse(rose_and_slate)
  expect palette.tubes.map(tube => "{tube.number} {tube.name}") == ["1 Rose, Deep", "2 Slate"]
  expect at(palette.tubes[0].pigment.scattering, 700) == 0.2
  expect palette.tubes[1].pigment.absorption == [F32(1e6); band_count]
  expect palette.tubes[1].pigment.scattering == [F32(0.5); band_count]
  expect at(palette.paper.bands, 600) == 0.875
}

test "curves are joined by straight lines, and are level beyond their ends" {
  rose = parse(rose_and_slate).tubes[0].pigment.absorption
  expect [380, 400, 450, 500, 650, 700, 770].map(nm => at(rose, nm))
    == [1.0, 1.0, 2.0, 3.0, 0.75, 0.0, 0.0]
}

test "a spreadsheet's file is read, and gets white paper if it names none" {
  palette = parse("\u{feff}Name,Curve,550\r\nInk,absorption,2\r\nInk,scattering,0\r\n")
  expect palette.tubes[0].pigment.absorption == [F32(2); band_count]
  expect at(palette.paper.bands, 550) == 0.92
}

test "columns can be lined up with spaces, even around a name in quotes" {
  palette = parse("""
    name,         curve,      550
    "Rose, Deep", absorption, 2
     "Rose, Deep" , "scattering", "1"
    """)
  expect palette.tubes.map(tube => tube.name) == ["Rose, Deep"]
  expect palette.tubes[0].pigment.absorption == [F32(2); band_count]
  expect palette.tubes[0].pigment.scattering == [F32(1); band_count]
}

test "mistakes in the header" {
  expect mistake_in("\n") == "1: the palette is empty"
  expect mistake_in("name,curve,400") == "1: no pigments follow the header"
  expect mistake_in(each("name,curve", "Ink,absorption,400", "name;curve;400"))
    == "1: expected a header such as name,curve,400,450,500"
  expect mistake_in("\nname,curve,400nm") == `2: expected a number, but found "400nm"`
  expect mistake_in("name,curve,{each("500,400", "500,500")}")
    == "1: each wavelength has to be longer than the one before"
  expect mistake_in("name,curve,{each("0.4,0.7", "4000,7000", "-1,500")}")
    == "1: wavelengths are in nanometers, and have to reach the range from 380 to 770"
}

fn mistake_after_ink(rows: [u8]) -> Text {
  mistake_in(concat(["name,curve,500\nInk,absorption,1\nInk,scattering,1\n", rows]))
}

test "mistakes in a row" {
  expect mistake_after_ink("A,absorption") == "4: expected 3 cells, as in the header, but found 2"
  expect mistake_after_ink(" ,absorption,1") == "4: the name is missing"
  expect mistake_after_ink("A,K,1")
    == "4: the curve has to be absorption, scattering or reflectance"
  expect mistake_after_ink("A,absorption,nan") == `4: expected a number, but found "nan"`
  expect mistake_after_ink("A,absorption,") == `4: expected a number, but found ""`
  expect mistake_after_ink("A,absorption,-1")
    == "4: absorption has to be from 0 to 1000000, but found -1"
  expect mistake_after_ink("A,scattering,1e7")
    == "4: scattering has to be from 0 to 1000000, but found 1e7"
  expect mistake_after_ink("A,reflectance,90")
    == "4: reflectance has to be from 0 to 1, but found 90"
  expect mistake_after_ink("INK,absorption,1") == "4: INK has a second absorption row"
  expect mistake_after_ink("A,absorption,1") == "4: A has no scattering row"
  expect mistake_after_ink("A,scattering,1") == "4: A has no absorption row"
  expect mistake_after_ink("A,reflectance,1\nB,reflectance,1")
    == "5: the paper already has a reflectance row"
  expect mistake_after_ink(
    each("A,reflectance,90\nA,absorption,1", "A,reflectance,1\na,scattering")
  ) == "4: A is a pigment, but reflectance is only for the paper, which needs its own name"
  expect mistake_after_ink("A") == "4: expected 3 cells, as in the header, but found 1"
  expect mistake_after_ink([0xe9, '\n']) == "4: this isn't UTF-8 text"
  expect mistake_after_ink(`"A,absorption,1`).starts_with("4: ")
}

test "a quote that's out of place is still a mistake" {
  expect mistake_after_ink(`5" Rose,absorption,1`) == "4: an unquoted cell contains a quote"
  expect mistake_after_ink(`"Rose" Deep,absorption,1`)
    == "4: there's text after a cell's closing quote"
  expect mistake_after_ink(" \"Rose,absorption,1\n\n").starts_with("4: ")
}

test "a missing quote isn't blamed on the next line that has one" {
  expect mistake_in("""
    name,curve,550
    "Blue, deep,absorption,2
    Ink,absorption,1
    Ink,scattering,0
    "Blue, deep",scattering,0
    """)
    .starts_with("2: ")
}

test "a CR alone is reported on its own line, even in a row that began earlier" {
  expect mistake_after_ink("\"Rose\nDeep\",absorption,1\rA").starts_with("5: ")
}

fn any_of(edit rng: random.Rng, choices: [Text]) -> Text { choices[rng.below(choices.size)] }

// Writes a row as a person or a spreadsheet might: quoted or not, padded, and with blank rows after
// it.
fn any_spelling(edit rng: random.Rng, cells: [Text]) -> Text {
  spaces: List<Text> = ["", "", " ", "\t", "  \t "]
  var row = ""
  for index, cell in cells {
    is_quoted = cell.bytes.any(byte => byte is ',' | '"' | '\r' | '\n') or rng.below(2) == 0
    row.add(if index == 0 { "" } else { "," })
    row.add(any_of(edit rng, spaces))
    row.add(if is_quoted { "\"{cell.replace("\"", "\"\"")}\"" } else { "{cell}" })
    row.add(any_of(edit rng, spaces))
  }

  row + any_of(edit rng, ["\n", "\r\n", "\n\n", "\n , \"\" ,\r\n"])
}

test "however its rows are spelled, a palette is the same, and a mistake keeps its line" (
  seed: u32,
) {
  var rng = random.new(seed)
  var file = any_of(edit rng, ["", "\u{feff}"])
  name = any_of(edit rng, ["Rose", "Rose, Deep", `Rose , "Deep" ,`, `"`])
  file.add(any_spelling(edit rng, ["name", "curve", "550"]))
  file.add(any_spelling(edit rng, [name, "absorption", "2"]))
  file.add(any_spelling(edit rng, [name, "scattering", "1"]))

  pigment = Pigment.of([2.0; band_count], [1.0; band_count]) else panic("it's in range")
  expect parse(file).tubes == [Tube { number: 1, name, pigment }]
  expect mistake_in(file + any_spelling(edit rng, ["A", "absorption", "x"]))
    == "{file.count("\n") + 1}: expected a number, but found \"x\""
}

test "a damaged palette is read or refused, and never panics" (position: u8, new_byte: u8?) {
  var file = copy rose_and_slate.bytes
  index = Int(position) % file.size
  if new_byte is some(byte) { file[index] = byte } else { file.truncate(index) }
  _ = mistake_in(file)
}

test "any numbers are read or refused, and never panic" (a: F64, b: F64, low: F64, high: F64) {
  rows = ["A,absorption", "A,scattering", "B,reflectance"].map(start => "{start},{a},{b}\n")
  _ = mistake_in("name,curve,{low},{high}\n{rows.join("")}")
}

fn saved_text_of(file: Str, names: [Text]) -> Text {
  var chosen = parse(file)
  chosen.keep_only(names)
  saved_text(file, chosen)
}

test "a saved palette keeps the order of its rows, and the text of its cells" {
  expect saved_text_of(rose_and_slate, ["1"]) == """
    name,curve,400,500,700
    "Rose, Deep",absorption,1,3,0
    Cream,reflectance,0.5,0.75,1
    "rose, deep",Scattering,0,0,2e-1

    """
}

test "a saved palette has no needless quotes, and no paper unless the palette had one" {
  file = "\u{feff}Name,\"Curve\",5.5e2\r\n\" Ink \",absorption,+2.50\r\n\r\nInk,scattering,\"0\""
  expect saved_text_of(file, ["ink"])
    == "Name,Curve,5.5e2\nInk,absorption,+2.50\nInk,scattering,0\n"
}

test "a pigment or the paper can share its name with the header" {
  (header, paper) = ("name,curve,550\n", "Cream,Reflectance,0.8\n")
  pigments = ["Ivory", "name"].map(name => "{name},absorption,1\n{name},scattering,2\n")
  file = "{header}{paper}{pigments.join("")}"
  expect saved_text_of(file, ["Ivory"]) == "{header}{paper}{pigments[0]}"
  expect saved_text_of(file, ["name"]) == "{header}{paper}{pigments[1]}"
  expect mistake_after_ink("name,reflectance,1") == "none"
}

// Returns a name that's hard to write in CSV. The number keeps it apart from the others.
fn any_name(edit rng: random.Rng, number: Int) -> Text {
  pieces: List<Text> = [
    "",
    "a",
    "É",
    "藍",
    ",",
    "\"",
    " ",
    "\t",
    "\n",
    "\r",
    "\r\n",
    "\\",
    "=",
    "'",
    "#",
    "\u{0}",
    "\u{a0}",
    "\u{feff}",
  ]
  var name = ""
  for place in 0..7 {
    name.add(if place == 3 { "n{number}" } else { any_of(edit rng, pieces) })
  }

  unicode.trim(name)
}

test "any quote that's lost or added is reported on the line where its row begins" (seed: u32) {
  var rng = random.new(seed), rows: List<List<Text>> = [["name", "curve", "550"]]
  for number in 0..1 + rng.below(3) {
    name = any_of(edit rng, ["Rose", "Rose, Deep", "Rose\nDeep", "Rose,\r\n\nDeep"]) + " {number}"
    rows.extend([[name, "absorption", "1"], [name, "scattering", "1"]])
  }

  var spelled = rows.map(cells => any_spelling(edit rng, cells))
  index = rng.below(rows.size)
  row = copy spelled[index]

  // The damage is on the row's last line. Any earlier, it could make two rows of it.
  last_digit = row.bytes.find_last_where(byte => byte.is_digit()) else panic("it has a number")
  start = (row[..last_digit].find_last('\n') else -1) + 1
  at = start + rng.below(last_digit + 1 - start)
  spelled[index] = if rng.below(2) == 0 and row[at..last_digit + 2].find('"') is some(offset) {
    "{row[..at + offset]}{row[at + offset + 1..]}"
  } else {
    "{row[..at]}\"{row[at..]}"
  }

  expect mistake_in(spelled.join("")).starts_with("{spelled[..index].join("").count("\n") + 1}: ")
}

test "the paper only comes from a row that names no pigment, wherever the rows are" (seed: u32) {
  var rng = random.new(seed), rows = List<List<Text>>()
  names = List.filled_by(1 + rng.below(3), number => any_name(edit rng, number))
  for name in names {
    rows.extend([[name, "absorption", "1"], [name, "Scattering", "1"]])
  }

  (has_paper, has_stray) = (rng.below(2) == 0, rng.below(4) > 0)
  name = any_of(edit rng, names)
  stray: List<Text> = [
    any_of(edit rng, [name, name.upper_ascii(), unicode.lower(name)]),
    "Reflectance",
    "0.25",
  ]
  if has_paper {
    rows.push([any_name(edit rng, names.size), "reflectance", "0.5"])
  }

  if has_stray { rows.push(stray) }
  rng.shuffle(edit rows)

  var file = any_spelling(edit rng, ["name", "curve", "550"]), line = 0
  for row in rows {
    if row == stray { line = file.count("\n") + 1 }
    file.add(any_spelling(edit rng, row))
  }

  if has_stray {
    expect mistake_in(file)
      == "{line}: {stray[0]} is a pigment, but reflectance is only for the paper, which needs its own name"
  } else {
    expect at(parse(file).paper.bands, 550) == if has_paper { 0.5 } else { 0.92 }
  }
}

test "a saved palette reads back as the chosen pigments, numbered from 1" (seed: u32) {
  var rng = random.new(seed), rows = List<(Text, Text)>()
  names = List.filled_by(1 + rng.below(5), number => any_name(edit rng, number))
  for name in names {
    rows.extend([(name, "absorption"), (name.upper_ascii(), "Scattering")])
  }

  if rng.below(2) == 0 { rows.push((any_name(edit rng, names.size), "REFLECTANCE")) }
  rng.shuffle(edit rows)

  var file = any_spelling(edit rng, ["name", "curve", "401.5", "6.93e2"])
  for (name, curve) in rows {
    cells: List<Text> = [name, curve, "{rng.float()}", "{rng.float()}e-2"]
    file.add(any_spelling(edit rng, cells))
  }

  var chosen = parse(file)
  chosen.keep_only(List.filled_by(names.size, _ => any_of(edit rng, names)))
  text = saved_text(file, chosen)
  for index, edit tube in chosen.tubes { tube.number = index + 1 }
  expect parse(text) == chosen
  expect saved_text(text, chosen) == text
}
