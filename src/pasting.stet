// Reads landmarks from a spreadsheet's rows. The columns are the kilometer, kind, name, direction,
// entrance and looks, and the last three may be left out.
import calls
import csv
import text_search
import ../share/road { Kind, Km, Landmark, Looks, Name, Route, Sides }

// Fails with the first mistake, and the line that it's on.
pub fn read_landmarks(route: Route, text: Str) -> List<Landmark> {
  var reader = csv.reader(text, if text.has('\t') { '\t' } else { ',' }), found = List<Landmark>()
  while (reader.next() catch e { fail on_line(e.line, "Check its quotation marks.") }) {
    if reader.row.all(it => it.is_blank()) { continue }
    found.push(read_row(route, reader.row) catch e { fail on_line(reader.line, e.message) })
  }

  if found.is_empty() { fail calls.invalid("Paste at least one row.") }
  found
}

fn on_line(line: Int, problem: Str) -> calls.CallError { calls.invalid("Line {line}: {problem}") }

fn read_row(route: Route, row: [Text]) -> Landmark {
  if row.size > 6 {
    fail calls.invalid("It has over six cells. Put a cell that has a comma in quotes.")
  }

  written = cell(row, 0)
  km = read_km(written) else fail calls.invalid("Begin with a kilometer, such as 12.5.")
  if read_as_thousands(written) is some(other) and route.extent.reaches(other) {
    fail calls.invalid("“{written}” could be km {km} or km {other}. Write the one that you mean.")
  }

  kind = Kind.from_name(cell(row, 1).lower_ascii().replace(" ", "_"))
    else fail calls.invalid("The kind has to be exit, bridge or service area.")
  name = Name.of(cell(row, 2)) else fail calls.invalid("Give it a name of up to 60 characters.")
  sides = read_sides(route, cell(row, 3))
  entrance: Sides? = match cell(row, 4).lower_ascii() {
    "" => if kind is :exit { sides } else { none }
    "none" => none
    else => read_sides(route, cell(row, 4))
  }

  if sides is not :both and entrance is some(side) and side != sides {
    fail calls.invalid("An entrance has to be on a side that the landmark is on.")
  }

  looks = Looks.of(cell(row, 5)) else fail calls.invalid("Describe it in up to 200 characters.")
  Landmark { kind, name, km, sides, entrance, looks }
}

fn cell(row: [Text], column: Size) -> Text { (row.get(column) else "").trim() }

// Some spreadsheets write a decimal comma.
fn read_km(text: Str) -> Km? { Km.of(try road.Tenths.read(text.replace(",", "."))) }

// Others group thousands with a comma or a point, as in 1,200.
fn read_as_thousands(text: Str) -> Km? {
  if text.bytes is not ['1'..='9', ',' | '.', _, _, _] { return none }
  read_km(text.replace(",", "").replace(".", ""))
}

fn read_sides(route: Route, text: Str) -> Sides {
  if text.is_empty() or text_search.equals_no_case(text, "both") { return :both }
  if text_search.equals_no_case(text, route.toward(:up).trim()) { return :up }
  if text_search.equals_no_case(text, route.toward(:down).trim()) { return :down }
  fail calls.invalid("“{text}” should be both, {route.toward(:up)} or {route.toward(:down)}.")
}
