import ./change { follows_another }

// Reads an hour such as "1n", which is phrase 1 in the north. "1" is widespread, "1p" is in places,
// and "-" has no phrase.
fn mention_in(word: Str) -> Mention? {
  digits = word.bytes.count(byte => byte.is_digit())
  phrase = try PhraseId.of(try word[..digits].to_int())
  place: Place = match word[digits..] {
    "n" => :north
    "w" => :west
    "p" => :scattered
    else => :widespread
  }

  Mention { phrase, place }
}

fn Clause.describe(self) -> Text {
  place = if @mention.place is :widespread { "" } else { " {@mention.place.name}" }
  "{if @is_change { "to " } else { "" }}{@mention.phrase}{place} {@timing().name}"
}

// A clause that takes over from another phrase begins with "to".
fn outline_of(day: Str) -> Text {
  summaries =
    day.words().map(word => Summary { headline: mention_in(word), most_notable: none, hazards: [] })
  outline(summaries)
    .map(clause => Clause { ..clause, is_change: follows_another(clause, summaries) }.describe())
    .join(", ")
}

test "steady weather is one clause" {
  expect outline_of("1") == "1 throughout"
  expect outline_of("1n 1n 1n") == "1 north throughout"
  expect outline_of("- - -") == ""
}

test "the opening and closing spells are worded" {
  expect outline_of("1n 1n 2") == "1 north at_first, to 2 later"
  expect outline_of("1n 1 1") == "1 north at_first, 1 later"
  expect outline_of("2 1 1 2") == "2 at_first, to 1 for_a_time, to 2 later"
  expect outline_of("- 1 -") == "1 for_a_time"
}

test "between two spells, the most notable phrase is worded, and any that lasts" {
  expect outline_of("3 2 0 2 3 3") == "3 at_first, to 0 for_a_time, to 3 later"
  expect outline_of("3 2 2 0 2 3") == "3 at_first, to 2 at_times, to 0 for_a_time, to 3 later"
}

test "a phrase that comes and goes is worded once" {
  expect outline_of("1 2 1 2 1 2 2") == "1 at_times, to 2 later"
}

test "weather that moves about is scattered, unless it's widespread for a time" {
  expect outline_of("2 1n 1w 2") == "2 at_first, to 1 scattered for_a_time, to 2 later"
  expect outline_of("2 1n 1 1w 2") == "2 at_first, 1 for_a_time, to 2 later"
}

test "a widespread spell takes in its patchy edges, but not a later spell of its phrase" {
  expect outline_of("0 0n 0p 2") == "0 at_first, to 2 later"
  expect outline_of("2 0p 0n 0") == "2 at_first, 0 later"
  expect outline_of("0 0n 2 1 2 2") == "0 at_first, to 1 for_a_time, to 2 later"
  expect outline_of("0 2 0n 2") == "0 at_first, to 0 north for_a_time, to 2 later"
  expect outline_of("2 0n 2 0") == "2 at_first, to 0 north for_a_time, to 0 later"
  expect outline_of("0 0n 0") == "0 at_first, 0 north for_a_time, 0 later"
}

// Here an hour lists its hazards, as in "0n+1".
fn warnings_of(day: Str) -> Text {
  summaries = day.words().map(word => {
    Summary { headline: none, most_notable: none, hazards: word.split('+').filter_map(mention_in) }
  })

  warnings(summaries)
    .map(warning => {
      peak = if warning.peak is some(clause) { ", {clause.describe()}" } else { "" }
      "{warning.extent.describe()}{peak}"
    })
    .join("; ")
}

test "every hazard gets a warning that spans all its hours and places" {
  expect warnings_of("- - -") == ""
  expect warnings_of("- - 3n - -") == "3 north for_a_time"
  expect warnings_of("3n - 3w") == "3 scattered at_times"
  expect warnings_of("49p 1w+49p") == "1 west later; 49 scattered throughout"
}

test "a warning says when its hazard is widespread" {
  expect warnings_of("0 0 -") == "0 at_first"
  expect warnings_of("0w 0 0n") == "0 scattered throughout, 0 for_a_time"
}

type FewPhrases = u8 where it < 5

test "an outline is short, and says how the hours begin and end" (
  hours: List<(FewPhrases, Place)>,
) {
  if hours.is_empty() { return }
  clauses = outline(hours.map(((phrase, place)) => Summary {
    headline: Mention { phrase, place },
    most_notable: none,
    hazards: [],
  }))

  expect clauses.size <= 5
  for at in [0, hours.size - 1] {
    expect clauses.count(clause => clause.hours[at] and clause.mention.phrase == hours[at].0) == 1
  }
}

fn expect_passing_weather_worded(headlines: [Mention?]) {
  clauses =
    outline(headlines.map(headline => Summary { headline, most_notable: none, hazards: [] }))
  expect clauses.size <= 5

  runs = headlines.chunks_by(it => it?.phrase).map(run => run.filter_map(it => it?.phrase))
  passing = runs[1..max(runs.size - 1, 1)].flat_map(run => run)
  most_notable = runs.flat_map(run => run).min()
  for phrase in passing {
    if phrase == most_notable or passing.count(it => it == phrase) * 3 > headlines.size {
      expect clauses.any(it => {
        it.mention.phrase == phrase and it.timing() is :for_a_time | :at_times
      })
    }
  }
}

// This tries every run of six hours of these six kinds.
test "weather that comes and goes is said to, if it's the most notable or it lasts" {
  kinds = "0 0n 0w 1 1n -".words().map(mention_in)
  for day in 0..kinds.size.pow(6) {
    expect_passing_weather_worded(
      List.filled_by(6, hour => kinds[day / kinds.size.pow(hour) % kinds.size])
    )
  }
}
