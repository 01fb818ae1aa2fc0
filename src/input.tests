const two_rows = "row,x,y,spacing,spots\nWest,0,0,2.5,4\nEast,4.25,-1,3,2\n"

fn sheets(rows: Str, existing: Str) -> Sheets {
  Sheets {
    varieties: "variety,wanted\nCox,10\nGala,3\n",
    bloom: "variety,season,first,last\nCox,a,2024-04-10,2024-04-20\nGala,a,2024-04-15,2024-04-25\n",
    pollination: "donor,pollinates\nCox,Gala\n",
    rows,
    existing: "row,spots,variety\n{existing}",
  }
}

fn complaint(rows: Str = two_rows, existing: Str = "") -> Text {
  _ = read(sheets(rows, existing), 1500, 1) catch mistake { return mistake.describe() }
  "accepted"
}

fn Sheets.text_of(self, which: sheet.Sheet) -> edit Text {
  match which {
    :varieties => @varieties
    :bloom => @bloom
    :pollination => @pollination
    :rows => @rows
    :existing => @existing
  }
}

test "rows become spots, in centimetres" {
  site = read(sheets(two_rows, ""), 1500, 1)
  expect site.spots.map(spot => (spot.x, spot.y))
    == [(0, 0), (0, 250), (0, 500), (0, 750), (425, -100), (425, 200)]
}

test "existing trees are numbered from 1 in their row" {
  site = read(sheets(two_rows, "west,2-3,gala\nEast,2,Cox"), 1500, 1)
  expect site.spots.map(spot => spot.existing) == [none, some(1), some(1), none, none, some(0)]
}

test "rows may share a line if they don't overlap" {
  expect complaint(two_rows + "Top,0,7.51,1,5") == "accepted"
  expect complaint(two_rows + "Top,0,7.5,1,5") == `rows.csv: the rows "West" and "Top" overlap`
  expect complaint(two_rows + "Low,0,-3,1,4") == `rows.csv: the rows "Low" and "West" overlap`
}

test "mistakes in the rows are named" {
  expect complaint("") == "rows.csv: no rows are listed"
  expect complaint(two_rows + "west,9,0,1,1") == `rows.csv, line 4: "west" is listed twice`
  expect complaint(two_rows + "3,9,0,0,1").starts_with("rows.csv, line 4: spacing: must be")
  expect complaint(two_rows + "3,9,0,1,0") == "rows.csv, line 4: spots: must be 1 to 1000000"
  expect complaint(two_rows + "3,9.001,0,1,1").starts_with("rows.csv, line 4: x: ")
  expect complaint(two_rows + "3,9,0,1,999995")
    == "rows.csv, line 4: the rows have more than 1,000,000 spots in all"
}

test "mistakes in the existing trees are named" {
  expect complaint(existing: "North,1,Cox") == `existing.csv, line 2: "North" isn't in rows.csv`
  expect complaint(existing: "West,1,Fuji") == `existing.csv, line 2: "Fuji" isn't in varieties.csv`
  expect complaint(existing: "West,{each("0", "5", "4-9223372036854775807")},Cox")
    == `existing.csv, line 2: the row "West" only has spots 1 to 4`
  expect complaint(existing: "West,{each("3-2", "-1", "1-", "all")},Cox")
    == "existing.csv, line 2: spots: must be a number such as 7, or a range such as 1-20"
  expect complaint(existing: "West,1-2,Cox\nWest,2,Cox")
    == `existing.csv, line 3: spot 2 of the row "West" already has a tree`
}

test "existing trees on a lone line aren't taken for the headings, and so ordered again" {
  expect read(
    Sheets { ..sheets(two_rows, ""), existing: "West,1-4,Cox\n" },
    1500,
    1,
  ) fails Mistake { sheet: :existing, line: 1, message: "row: there's no column with this name" }
}

test "a sheet of existing trees may be blank, or have only its headings" {
  existing = each("", "\n", ",,\n", "Variety, Row ,spots,notes\n")
  site = read(Sheets { ..sheets(two_rows, ""), existing }, 1500, 1)
  expect site.spots.all(spot => spot.existing is none)
}

test "in any sheet, a cell is only ignored if it's blank or under a heading" {
  which = each(sheet.Sheet.all)
  heading = each("", " ", "notes")
  cell = each("", " ", "Gala")
  is_in_front = each(true, false)
  plain = sheets(two_rows, "West,2-3,Gala\n")
  var widened = copy plain, text = ""
  for at, line in plain.text_of(which).lines() {
    added = if at == 0 { heading } else { cell }
    text.add(if is_in_front { "{added},{line}\n" } else { "{line},{added}\n" })
  }

  widened.text_of(which) = text
  if heading.is_blank() and not cell.is_blank() {
    expect read(widened, 1500, 1) fails Mistake { line: 2, .. }
  } else {
    expect read(widened, 1500, 1) == read(plain, 1500, 1)
  }
}

test "a damaged sheet is read or refused, and never panics" (
  which: sheet.Sheet,
  position: u16,
  new_byte: u8?,
) {
  var damaged = sheets(two_rows, "West,2-3,Gala\n")
  edit text = damaged.text_of(which)
  var bytes = copy text.bytes
  at = Int(position) % bytes.size
  if new_byte is some(byte) { bytes[at] = byte } else { bytes.truncate(at) }
  text = bytes.utf8_lossy()
  _ = read(damaged, 1500, 1) catch mistake { expect not mistake.message.is_empty() }
}

test "every column is found, in any case and with a hyphen or a space for an underscore" {
  which = each(sheet.Sheet.all)
  joiner = each("_", " ", "-")
  is_in_capitals = each(true, false)
  var plain = sheets(two_rows, "West,2-3,Gala\n")
  plain.varieties = "variety,wanted,pollen_only\nCox,10,yes\nGala,3,\n"
  (headings, lines) = plain.text_of(which).cut('\n')
  spelled = headings.replace("_", joiner)
  var respelled = copy plain
  respelled.text_of(which) =
    "{if is_in_capitals { spelled.upper_ascii() } else { spelled }}\n{lines else ""}"
  expect read(respelled, 1500, 1) == read(plain, 1500, 1)
}

test "two spellings of one heading are refused, and other headings are ignored" {
  (first, second) = each(("pollen", "only"), ("my", "notes"))
  one = "{first}{each("_", " ", "-")}{second}"
  other = "{first.upper_ascii()}{each("_", " ", "-")}{second}"
  plain = sheets(two_rows, "")
  expect read(
    Sheets { ..plain, varieties: "variety,wanted,{one},{other}\nCox,10,,yes\nGala,3,,\n" },
    1500,
    1,
  ) fails Mistake { sheet: :varieties, line: 1, .. }

  varieties = "variety,wanted,{one}s,{other}-too\nCox,10,yes,yes\nGala,3,,\n"
  expect read(Sheets { ..plain, varieties }, 1500, 1) == read(plain, 1500, 1)
}

fn rows_given_to(west: Str, east: Str) -> Text {
  "row,x,y,spacing,spots,Variety\nWest,0,0,2.5,4,{west}\nEast,4.25,-1,3,2,{east}\n"
}

test "a row is given to the variety that it names, in capitals or not" {
  site = read(sheets(rows_given_to("", each("Gala", "GALA", " gala ")), ""), 1500, 1)
  expect site.spots.map(spot => spot.given) == [none, none, none, none, some(1), some(1)]
}

test "empty cells give no row, just as if there were no such column" {
  expect read(sheets(rows_given_to("", each("", " ", `""`)), ""), 1500, 1)
    == read(sheets(two_rows, ""), 1500, 1)
}

test "a row can't be given to a variety that isn't listed" {
  expect complaint(rows_given_to("Cox", "Fuji"))
    == `rows.csv, line 3: "Fuji" isn't in varieties.csv`
}
