import ./fixtures { a1 }

fn refusal(text: Str) -> Text {
  _ = read_landmarks(a1.route, text) catch e { return e.message }
  "none"
}

test "an exit can be joined on its own sides unless the row says otherwise" {
  text = "3,Exit,Mill\n7.5, exit ,Ford,elm\n\n9,exit,Weir,both,none\n12,Service area,Oaks,,Ash,\"Big, green\""
  expect read_landmarks(a1.route, text) == [
    Landmark { name: "Mill", km: 3, entrance: :both },
    Landmark { name: "Ford", km: 7.5, sides: :up, entrance: :up },
    Landmark { name: "Weir", km: 9 },
    Landmark { kind: :service_area, name: "Oaks", km: 12, entrance: :down, looks: "Big, green" },
  ]
}

test "a spreadsheet's tabs and decimal commas are read" {
  expect read_landmarks(a1.route, "4,5\tbridge\tLow, old\r\n")
    == [Landmark { kind: :bridge, name: "Low, old", km: 4.5 }]
}

const long_road = Route { ..a1.route, extent: road.Stretch { low: 0, high: 9999.9 } }

test "a kilometer with a thousands separator isn't read as a decimal" {
  expect read_landmarks(long_road, "1,200\texit\tMill") fails e
    and e.message == "Line 1: “1,200” could be km 1.2 or km 1200.0. Write the one that you mean."

  // Neither of these can mean a thousand on its highway.
  expect km_read(a1.route, "1,200") == 1.2 and km_read(long_road, "0.500") == 0.5
}

// Returns none if the row is refused.
fn km_read(route: Route, written: Str) -> Km? {
  (read_landmarks(route, "{written}\texit\tMill") catch _ { return none })[0].km
}

test "however a spreadsheet writes a kilometer, it's read as that one or refused" {
  ((point, grouping), tenth) = (each((".", ","), (",", "."), (",", " ")), each(0, 5))
  for whole in 0..=9999 {
    km = road.Tenths.units(whole * 10 + tenth)
    grouped = whole.with_commas().replace(",", grouping)
    expect km_read(long_road, "{whole}{point}{tenth}") == Km.of(km)
    for written in ["{whole}{point}{tenth}00", "{grouped}{point}{tenth}"] {
      expect km_read(long_road, written) is not some(found) or found == km
    }

    if tenth == 0 {
      expect km_read(long_road, grouped) is not some(found) or found == km
    }
  }
}

test "a mistake is explained, with its line" {
  expect refusal(" \n") == "Paste at least one row."
  expect refusal("3,exit,Mill\n\n-1,exit,Ford") == "Line 3: Begin with a kilometer, such as 12.5."
  expect refusal("3,tunnel,Mill") == "Line 1: The kind has to be exit, bridge or service area."
  expect refusal("3,exit") == "Line 1: Give it a name of up to 60 characters."
  expect refusal("3,exit,Mill,north") == "Line 1: “north” should be both, Elm or Ash."
  expect refusal("3,exit,Mill,Ash,Elm")
    == "Line 1: An entrance has to be on a side that the landmark is on."
  expect refusal("3,exit,\"Mill") == "Line 1: Check its quotation marks."
  expect refusal("3,exit,Mill,,,Big, green").starts_with("Line 1: It has over six cells.")
}

test "no text makes it panic" (text: Text) { _ = refusal(text) }
