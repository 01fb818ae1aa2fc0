// Reads the varieties, their bloom dates and the pollination table.
import csv
import time
import unicode
import ./orchard { Backup, Bloom, TreeCount, Variety, max_bloom_days }
import ./sheet { Line, Mistake, Name, Names }

// A longer season is taken for a mistyped year, which would keep blooms from overlapping.
const max_season_days = 183

data VarietyRecord { variety: Name, wanted: TreeCount, pollen_only: Text?, backup: Text? }
data BloomRecord { variety: Name, season: Name, first: time.Date, last: time.Date }
data PollinationRecord { donor: Name, pollinates: Text? }
VarietyRecord is csv.Csv
BloomRecord is csv.Csv
PollinationRecord is csv.Csv

pub data Catalogue { varieties: List<Variety>, names: Names, seasons: List<Text> = [] }

// `usual_backup` is for the varieties that don't name their own.
pub fn read(
  varieties: Str,
  bloom: Str,
  pollination: Str,
  usual_backup: Backup = :unneeded,
) -> Catalogue {
  var catalogue = read_varieties(varieties, usual_backup)
  catalogue.read_bloom(bloom)
  catalogue.read_pollination(pollination)
  catalogue
}

fn read_varieties(text: Str, usual_backup: Backup) -> Catalogue {
  var varieties = List<Variety>(), names = Names(:varieties)
  for (line, record) in sheet.records<VarietyRecord>(:varieties, text, ["pollen_only", "backup"]) {
    if record.variety.contains(";") { fail line.mistake("a variety's name can't have a semicolon") }
    is_pollen_only = match (record.pollen_only else "").lower_ascii() {
      "yes" => true
      "no" | "" => false
      else => fail line.mistake("pollen_only: must be yes, no or empty")
    }

    backup: Backup = match (record.backup else "").lower_ascii() {
      "" => usual_backup
      "none" => :unneeded
      "tree" => :tree
      "variety" => :variety
      else => fail line.mistake("backup: must be none, tree, variety or empty")
    }

    names.add(record.variety, line)
    varieties.push(Variety { name: record.variety, wanted: record.wanted, is_pollen_only, backup })
  }

  if varieties.is_empty() {
    fail Mistake { sheet: :varieties, message: "no varieties are listed" }
  }

  Catalogue { varieties, names }
}

fn BloomRecord.bloom(self, line: Line) -> Bloom {
  // Dates are refused just when they're backward or cover over 30 days, and are never altered.
  claim succeeds == (0 <= time.days_between(@first, @last) < 30)
  claim if succeeds {
    result.first == @first.day_number() and result.last == @last.day_number()
  }

  first = i32(@first.day_number())
  last = i32(@last.day_number())
  days = Int(last) - first + 1
  if days < 1 { fail line.mistake("the last day is before the first") }
  if days > max_bloom_days {
    fail line.mistake(
      "{@variety} would flower for {days} days, and the limit is {max_bloom_days}, "
        + "so check the months and years"
    )
  }

  Bloom { first, last }
}

// One season's dates so far. `first` and `last` are the earliest and latest days of any bloom.
data Season { name: Text, first: i32, last: i32, blooms: Map<Size, Bloom> = Map() }

fn Catalogue.read_bloom(edit self, text: Str) {
  var seasons = Map<Text, Season>()
  for (line, record) in sheet.records<BloomRecord>(:bloom, text) {
    id = @names.id(record.variety, line)
    bloom = record.bloom(line)
    key = unicode.name_key(record.season)
    edit season = seasons.get_or_insert(key, Season {
      name: record.season,
      first: bloom.first,
      last: bloom.last,
    })

    if season.blooms.has(id) {
      fail line.mistake("{record.variety} already has dates for the season \"{season.name}\"")
    }

    season.blooms[id] = bloom
    season.first = min(season.first, bloom.first)
    season.last = max(season.last, bloom.last)
    if season.last - season.first > max_season_days {
      fail line.mistake(
        "the season \"{season.name}\" would last over half a year, so check the years"
      )
    }
  }

  if seasons.is_empty() {
    fail Mistake { sheet: :bloom, message: "no bloom dates are listed" }
  }

  for _, season in seasons {
    @seasons.push(season.name)
    for id in 0..@varieties.size {
      bloom = season.blooms.get(id) else fail Mistake {
        sheet: :bloom,
        message: "{@varieties[id].name} has no dates for the season \"{season.name}\"",
      }

      @varieties[id].blooms.push(bloom)
    }
  }
}

fn Catalogue.read_pollination(edit self, text: Str) {
  for (line, record) in sheet.records<PollinationRecord>(:pollination, text) {
    donor = @names.id(record.donor, line)
    for name in (record.pollinates else "").split(';') {
      if name.is_blank() { continue }
      @varieties[donor].pollinates.push_unique(@names.id(name.trim(), line))
    }
  }
}
