const two_varieties = "variety,wanted\nCox,10\nBramley,30\n"
const one_way = "donor,pollinates\nCox,Bramley\n"
const dates = """
  variety,season,first,last
  Cox,early,2024-04-10,2024-04-20
  Bramley,early,2024-04-15,2024-04-25
  Bramley,late,2021-05-05,2021-05-15
  Cox,late,2021-05-01,2021-05-05

  """

fn complaint(
  varieties: Str = two_varieties,
  bloom: Str = dates,
  pollination: Str = one_way,
) -> Text {
  _ = read(varieties, bloom, pollination) catch mistake { return mistake.describe() }
  "accepted"
}

test "each variety gets its own dates, in the order of the seasons" {
  catalogue = read(two_varieties, dates, one_way)
  [cox, bramley] = catalogue.varieties else panic("there are two")
  expect catalogue.seasons == ["early", "late"]
  expect (cox.wanted, bramley.wanted) == (10, 30)
  expect orchard.shared_days(cox.blooms[0], bramley.blooms[0]) == 6
  expect orchard.shared_days(cox.blooms[1], bramley.blooms[1]) == 1
}

test "a line of the table is read from donor to receiver only" {
  varieties = read(two_varieties, dates, one_way).varieties
  expect varieties[0].pollinates == [1]
  expect varieties[1].pollinates.is_empty()
}

test "sheets may be untidy" {
  varieties =
    "\u{feff}Wanted, Variety ,Pollen only,Notes\r\n10, COX ,Yes,\r\n,,,\r\n30,Bramley,,x\r\n"
  catalogue =
    read(varieties, dates, "donor,pollinates\ncox, bramley; Cox;\nCox,Bramley\nBramley,\n")
  expect catalogue.varieties.map(variety => variety.is_pollen_only) == [true, false]
  expect catalogue.varieties[0].pollinates == [1, 0]
}

test "mistakes in the varieties are named" {
  expect complaint("") == "varieties.csv: no varieties are listed"
  expect complaint("variety,wanted\n") == "varieties.csv: no varieties are listed"
  expect complaint(two_varieties + "cox,1") == `varieties.csv, line 4: "cox" is listed twice`
  expect complaint(two_varieties + "Gala,-1")
    == "varieties.csv, line 4: wanted: must be 0 to 1000000"
  expect complaint(two_varieties + "Gala")
    == "varieties.csv, line 4: a row has a different number of cells than the header"
  expect complaint(two_varieties + " ,1") == "varieties.csv, line 4: variety: can't be blank"
  expect complaint(two_varieties + "Ga\u{1b}la,1")
    == "varieties.csv, line 4: variety: can't have a control character"
  expect complaint(two_varieties + "A;B,1")
    == "varieties.csv, line 4: a variety's name can't have a semicolon"
  expect complaint("variety\nCox")
    == "varieties.csv, line 2: wanted: there's no column with this name"
  expect complaint("variety,wanted,pollen_only\nCox,1,maybe")
    == "varieties.csv, line 2: pollen_only: must be yes, no or empty"
}

test "a variety's backup overrides the usual one, and a pollen-only variety needs none" {
  usual = each(Backup.all)
  (cell, expected) = each(
    ("", usual),
    (" ", usual),
    ("none", Backup.unneeded),
    ("NONE", Backup.unneeded),
    ("Tree", Backup.tree),
    (" variety ", Backup.variety),
  )
  varieties = "variety,wanted,pollen_only,Backup\nCox,10,yes,{cell}\nBramley,30,,{cell}\n"
  expect read(varieties, dates, one_way, usual).varieties.map(kind => kind.needed_backup())
    == [:unneeded, expected]
  expect read(two_varieties, dates, one_way, usual).varieties.map(kind => kind.needed_backup())
    == [usual, usual]
}

test "any other backup is refused, even for a pollen-only variety" {
  cell = each("yes", "no", "trees", "unneeded", "2")
  expect complaint("variety,wanted,pollen_only,backup\nCox,1,{each("", "yes")},{cell}")
    == "varieties.csv, line 2: backup: must be none, tree, variety or empty"
}

test "a missing season is refused, and not assumed to overlap" {
  expect complaint(bloom: dates + "Cox,mild,2020-04-01,2020-04-09")
    == `bloom.csv: Bramley has no dates for the season "mild"`
  expect complaint(bloom: "variety,season,first,last") == "bloom.csv: no bloom dates are listed"
}

test "a season may span 183 days, whichever of its lines comes first" {
  early = "Cox,mild,2020-01-01,2020-01-09\n"
  late = "Bramley,mild,2020-07-01,2020-07-02\n"
  lines = each(early + late, late + early)
  expect complaint(bloom: dates + lines) == "accepted"
  expect complaint(bloom: dates + lines.replace("07-02", "07-03"))
    == `bloom.csv, line 7: the season "mild" would last over half a year, so check the years`
}

test "a leap day counts toward a bloom's 30 days" {
  bloom = "variety,season,first,last\nCox,a,2024-02-10,2024-03-10\nBramley,a,2024-03-08,2024-03-18"
  expect complaint(bloom: bloom) == "accepted"
  expect complaint(bloom: bloom.replace("03-10", "03-11")).contains("Cox would flower for 31 days")
  expect complaint(bloom: bloom.replace("03-10", "03-11").replace("2024", "2023")) == "accepted"
}

test "on any line, a bloom of up to 30 days is read as typed, and a longer one is refused" (
  start: u16,
) {
  days = each(1, 29, 30, 31, 32, 61, 183, 366, 3000)
  chosen = each(0..4)
  first = time.Date.from_day_number(Int(start))
  var text = "variety,season,first,last\n"
  lines = [("Cox", "early"), ("Crab", "early"), ("Cox", "late"), ("Crab", "late")]
  for at, (name, season) in lines {
    last = first.plus_days(if at == chosen { days - 1 } else { 0 }) else panic("it's before 9999")
    text.add("{name},{season},{first},{last}\n")
  }

  // The limit holds for a variety that isn't wanted and needs no pollen, too.
  varieties = "variety,wanted,pollen_only\nCox,10,\nCrab,0,yes\n"
  if days <= 30 {
    bloom = read(varieties, text, "").varieties[chosen % 2].blooms[chosen / 2]
    expect (Int(bloom.first), Int(bloom.last)) == (Int(start), Int(start) + days - 1)
  } else {
    expect complaint(varieties, text, "")
      == "bloom.csv, line {chosen + 2}: {lines[chosen].0} would flower for {days} days, "
        + "and the limit is 30, so check the months and years"
  }
}

test "mistakes in the dates and the table are named" {
  expect complaint(bloom: dates + "Cox,Late,2021-05-01,2021-05-02")
    == `bloom.csv, line 6: Cox already has dates for the season "late"`
  expect complaint(bloom: dates + "Cox,mild,2020-04-09,2020-04-01")
    == "bloom.csv, line 6: the last day is before the first"
  expect complaint(bloom: dates + "Cox,mild,2020-04-01,2020-04-31")
    == "bloom.csv, line 6: last: must be a date, such as 2026-01-02"
  expect complaint(bloom: dates.replace("2024-04-20", "2025-04-20"))
    == "bloom.csv, line 2: Cox would flower for 376 days, and the limit is 30, "
      + "so check the months and years"
  expect complaint(bloom: dates.replace("2024-04-10,2024-04-20", "2025-04-10,2025-04-20"))
    == `bloom.csv, line 3: the season "early" would last over half a year, so check the years`
  expect complaint(pollination: "Cox,Bramley\n")
    == "pollination.csv, line 1: donor: there's no column with this name"
  expect complaint(pollination: one_way + "Cox,Bramley;Gala")
    == `pollination.csv, line 3: "Gala" isn't in varieties.csv`
}

test "receivers typed in cells of their own aren't lost under the blank headings" {
  expect complaint(pollination: "donor,pollinates,\nCox,Cox,Bramley\n")
    == `pollination.csv, line 2: "Bramley" is in a column with no heading`
}
