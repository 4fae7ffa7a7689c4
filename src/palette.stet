// Reads a palette from CSV, and writes a part of one. README.md describes the format.
import csv
import unicode
import ./paint { Pigment, Reflectance, max_coefficient }
import ./spectrum { Spectrum, band_count, wavelength }

// `number` is the pigment's place in the file, from 1.
pub data Tube { number: Int, name: Text, pigment: Pigment }

pub data Palette { paper: Reflectance, tubes: List<Tube> }

pub data UnknownPigment { name: Text }

// Keeps only the pigments that have these names or numbers, in the palette's order.
pub fn Palette.keep_only(edit self, names: [Text]) {
  var kept = Set<Int>()
  for name in names {
    key = unicode.name_key(name)
    tube = @tubes.first_where(each_tube => unicode.name_key(each_tube.name) == key)
      else @tubes.first_where(each_tube => each_tube.number == name.to_int())
      else fail UnknownPigment { name }
    kept.add(tube.number)
  }

  @tubes.retain(tube => kept.has(tube.number))
}

pub data Mistake { line: Int, problem: Text }

table Curve   | highest: F64 {
  absorption  | F64(max_coefficient)
  scattering  | F64(max_coefficient)
  reflectance | 1.0
}

// A pigment whose two rows may not both have been read. `line` is that of the first.
type Draft { name: Text, line: Int, absorption: Spectrum? = none, scattering: Spectrum? = none }

type Row { line: Int, cells: List<Text> }

pub fn parse(file: [u8]) -> Palette {
  rows = read_rows(file)
  header = rows.first() else fail Mistake { line: 1, problem: "the palette is empty" }
  wavelengths = header.wavelengths()

  pigment_keys = Set.of(rows[1..].filter_map(row => row.pigment_key()))
  var drafts = Map<Text, Draft>(), paper: Spectrum? = none
  for row in rows[1..] {
    if row.cells.size != header.cells.size {
      fail row.mistake(
        "expected {header.cells.size} cells, as in the header, but found {row.cells.size}"
      )
    }

    name = row.cells[0]
    if name.is_empty() { fail row.mistake("the name is missing") }
    curve =
      row.curve() else fail row.mistake("the curve has to be absorption, scattering or reflectance")
    if curve is :reflectance and pigment_keys.has(unicode.name_key(name)) {
      fail row.mistake(
        "{name} is a pigment, but reflectance is only for the paper, which needs its own name"
      )
    }

    bands = resample(wavelengths, row.values(curve))
    if curve is :reflectance {
      if paper is not none { fail row.mistake("the paper already has a reflectance row") }
      paper = bands
      continue
    }

    edit draft = drafts.get_or_insert(unicode.name_key(name), Draft { name, line: row.line })
    edit slot = if curve is :absorption { draft.absorption } else { draft.scattering }
    if slot is not none { fail row.mistake("{name} has a second {curve.name} row") }
    slot = bands
  }

  if drafts.is_empty() { fail header.mistake("no pigments follow the header") }
  var tubes = List<Tube>()
  for _, draft in drafts {
    tubes.push(Tube { number: tubes.size + 1, name: draft.name, pigment: draft.pigment() })
  }

  paper_bands = paper else warm_white()
  Palette { paper: Reflectance.of(paper_bands) else panic("its values were checked"), tubes }
}

// Returns the file that `chosen` was read from, without the rows of pigments that it no longer has.
// Cells are copied as text, since a Palette's curves have been resampled and rounded.
pub fn saved_text(file: [u8], chosen: Palette) -> Text {
  // It reads back as the same paper and pigments. That's checked on every call.
  claim parse(result) returns saved
    and saved.paper == chosen.paper
    and saved.tubes.size == chosen.tubes.size
    and every index, tube in chosen.tubes {
      saved.tubes[index] == Tube { ..tube, number: index + 1 }
    }

  rows = read_rows(file) catch _ { panic("`chosen` was read from it") }
  keys = Set.of(chosen.tubes.map(tube => unicode.name_key(tube.name)))
  var text = ""
  for index, row in rows {
    if index == 0 or row.curve() == :reflectance or keys.has(unicode.name_key(row.cells[0])) {
      csv.add_exact_row(edit text, row.cells, ',', line_ending: :lf)
    }
  }

  if not reads_back_as(text, chosen) { panic("the saved palette doesn't have the chosen pigments") }
  text
}

fn reads_back_as(file: [u8], chosen: Palette) -> Bool {
  saved = parse(file) catch _ { return false }
  renumbered =
    List.filled_by(chosen.tubes.size, index => Tube { ..chosen.tubes[index], number: index + 1 })
  saved == Palette { paper: chosen.paper, tubes: renumbered }
}

// A made-up cotton paper, for a palette that has none of its own.
fn warm_white() -> Spectrum {
  resample([400.0, 450.0, 550.0, 700.0], [0.82, 0.88, 0.92, 0.93])
}

fn Draft.pigment(self) -> Pigment {
  absorption = @absorption
    else fail Mistake { line: @line, problem: "{@name} has no absorption row" }
  scattering = @scattering
    else fail Mistake { line: @line, problem: "{@name} has no scattering row" }
  Pigment.of(absorption, scattering) else panic("its values were checked")
}

// Returns the rows that aren't blank, with their cells trimmed.
fn read_rows(file: [u8]) -> List<Row> {
  text = file.utf8() else {
    index = file.split('\n').list().find_where(line => line.utf8() is none)
      else panic("one of its lines is at fault")
    fail Mistake { line: index + 1, problem: "this isn't UTF-8 text" }
  }

  strict = csv.repair(text, ',', csv.Leniency { trim_around_quotes: true })
  var reader = csv.reader(strict, ','), rows = List<Row>()
  loop {
    has_row = reader.next() catch e {
      // A wrong quote may only show many lines later, so it's reported where its row begins.
      line = if e.kind is :bare_cr { e.line } else { reader.line }
      fail Mistake { line, problem: "{e.kind.message()}" }
    }

    if not has_row { return rows }
    cells: List<Text> = reader.row.map(cell => copy unicode.trim(cell))
    if cells.any(cell => not cell.is_empty()) { rows.push(Row { line: reader.line, cells }) }
  }
}

fn Row.mistake(self, problem: Str) -> Mistake { Mistake { line: @line, problem } }

fn Row.curve(self) -> Curve? { Curve.from_name((try @cells.get(1)).lower_ascii()) }

// If the row is a pigment's, returns the form of its name that's compared.
fn Row.pigment_key(self) -> Text? {
  if (try @curve()) is :reflectance { none } else { unicode.name_key(@cells[0]) }
}

fn Row.numbers(self) -> List<F64> {
  @cells[2..].map(
    cell => cell.to_float() else fail @mistake("expected a number, but found \"{cell}\"")
  )
}

fn Row.wavelengths(self) -> List<F64> {
  if @cells.size < 3 or @cells[0].lower_ascii() != "name" or @cells[1].lower_ascii() != "curve" {
    fail @mistake("expected a header such as name,curve,400,450,500")
  }

  numbers = @numbers()
  if not (every i in 1..numbers.size { numbers[i - 1] < numbers[i] }) {
    fail @mistake("each wavelength has to be longer than the one before")
  }

  // This catches the wrong unit, which would otherwise turn every pigment gray.
  (shortest, longest) = (numbers[0], numbers[numbers.size - 1])
  if shortest <= 0.0 or shortest > wavelength(band_count - 1) or longest < wavelength(0) {
    fail @mistake("wavelengths are in nanometers, and have to reach the range from 380 to 770")
  }

  numbers
}

fn Row.values(self, curve: Curve) -> List<F64> {
  numbers = @numbers()
  if numbers.find_where(number => not (0.0 <= number <= curve.highest)) is some(index) {
    fail @mistake("{curve.name} has to be from 0 to {curve.highest}, but found {@cells[2 + index]}")
  }

  numbers
}

// Joins the points with straight lines, and carries the first and last values out to the ends.
fn resample(wavelengths: [F64], values: [F64]) -> Spectrum {
  require wavelengths.size == values.size, values.size > 0

  var bands = [F32(0); band_count]
  for band in 0..band_count {
    here = wavelength(band)
    next = wavelengths.partition_point(point => point < here)
    bands[band] = F32(
      if next == 0 {
        values[0]
      } else if next == values.size {
        values[next - 1]
      } else {
        share = (here - wavelengths[next - 1]) / (wavelengths[next] - wavelengths[next - 1])
        (1.0 - share) * values[next - 1] + share * values[next]
      }
    )
  }

  bands
}
