import ./district { District }
import ./shape { Block, Span }

const coverage = Coverage { widespread: 75, scattered: 25 }

const rain: Phrases = [
  Phrase { words: "downpours", at_least: 90, hazardous: true },
  Phrase { words: "showers", at_least: 30 },
  Phrase { words: "dry", at_most: 19 },
]

// Summarizes a rectangle. Each digit of the picture is a cell's value in tens, and spaces separate
// its rows.
fn summary_of(picture: Str) -> Summary {
  rows = picture.words().list()
  block = Block {
    columns: Span { first: 0, last: rows[0].size - 1 },
    rows: Span { first: 0, last: rows.size - 1 },
  }

  values: List<Value?> = rows.join("").bytes.map(digit => Value.of(Int(digit - '0') * 10))
  summarize(coverage, rain, District.new("vale", [block]).readings(values) else panic("a gap"))
}

fn Mention.describe(self) -> Text { "{rain[@phrase].words} {@place.name}" }

fn headline_of(picture: Str) -> Text { summary_of(picture).headline?.describe() else "nothing" }

fn hazards_of(picture: Str) -> Text {
  summary_of(picture).hazards.map(it => it.describe()).join(", ")
}

test "a threshold is met exactly, and not by one cell less" {
  expect headline_of("3333 3333 3333 0000") == "showers widespread"
  expect headline_of("3333 3333 3330 0000") == "showers scattered"
  expect headline_of("3232 2323 2222 2222") == "showers scattered"
  expect headline_of("3232 2322 2222 2222") == "nothing"
  expect headline_of("3333 0000 0000 0000") == "dry widespread"
}

test "a half is named if the opposite one is spared" {
  expect headline_of("3333 3333 0000 0003") == "showers north"
  expect headline_of("3333 3333 0000 0033") == "showers scattered"
  expect headline_of("0000 0000 3333 3333") == "showers south"
  expect headline_of("0033 0033 0033 0033") == "showers east"
  expect headline_of("3300 3300 3300 3300") == "showers west"
}

test "a district of one row has no north or south" {
  expect headline_of("3030") == "showers scattered"
  expect hazards_of("9009") == "downpours scattered"
  expect hazards_of("9") == "downpours widespread"
}

test "the earlier of two phrases that fit is chosen" {
  expect headline_of("99 99") == "downpours widespread"
  expect headline_of("99 33") == "showers widespread"
}

test "one hazardous cell is noticed, and a half is named only if it has them all" {
  expect hazards_of("8888 8888 8888 8888") == ""
  expect hazards_of("0000 0000 0000 0900") == "downpours south"
  expect hazards_of("0009 0000 0000 0009") == "downpours east"
  expect hazards_of("9999 9999 0000 0009") == "downpours scattered"
  expect hazards_of("000 090 000") == "downpours scattered"
}
