// These tests read the finished text, as a member of the public would, and check it against the
// cells of the grid with arithmetic of their own.
import ./answer { Answer }
import ./bulletin { Bulletin, Period, Periods }
import ./calls { Call, Product }
import ./district { District }
import ./elements { ByElement, Element, Value, by_element }
import ./grid { Grid, Patch }
import ./helpers { example_setup, span, span_of, undisturbed_answer }
import ./message { MaxLength }
import ./phrases { Percent, PhraseTable, Phrases }
import ./report { Report }
import ./shape { Block, Shape, Span }

// ## The weather

// The grid has five columns, rows and hours, and each element has five values to choose from.
type Five = Int where 0 <= it < 5
type Ends = (Five, Five)
type Palette = ByElement<[Value; 5]>

data Area { columns: Ends, rows: Ends }

// A stroke leaves an element alone if it has no level for it.
data Stroke { hours: Ends, area: Area, levels: ByElement<Five?> }

// The strokes are painted over level 0. The district is the area, with its annex.
data Scene { strokes: List<Stroke>, area: Area, annex: Area?, hours: Ends }

const everywhere = Area { columns: (0, 4), rows: (0, 4) }

fn Area.block(self) -> Block { Block { columns: span_of(@columns), rows: span_of(@rows) } }

fn Area.has(self, x: Int, y: Int) -> Bool { span_of(@columns).has(x) and span_of(@rows).has(y) }

fn Scene.layers(self) -> List<Stroke> {
  [Stroke { hours: (0, 4), area: everywhere, levels: by_element(_ => 0) }] + @strokes
}

fn Scene.grid(self, palette: Palette) -> Grid {
  var grid = Grid.new(Shape { columns: 5, rows: 5, hours: 5 })
  for stroke in @layers() {
    grid.apply(Element.all.map(element => {
      value = stroke.levels.of(element).map(level => palette.of(element)[level])
      Patch { element, hours: span_of(stroke.hours), block: stroke.area.block(), values: [value] }
    }))
  }

  grid
}

fn Scene.answer(self, wording: PhraseTable, grid: Grid) -> Answer {
  @answer_to(:forecast(span_of(@hours)), wording, grid)
}

fn Scene.answer_to(self, product: Product, wording: PhraseTable, grid: Grid) -> Answer {
  district = Frozen.of(District.new("vale", [@area, @annex else @area].map(it => it.block())))
  undisturbed_answer(Call { request: "x", district, product }, Frozen.of(wording), grid)
}

fn Scene.paragraph(self, wording: PhraseTable, palette: Palette) -> Paragraph {
  report = @answer(wording, @grid(palette)).reports[0]
  expect report.is_complete and report.figures is none
  report.said
}

// `values` has one for each of the call's hours.
data Station { x: Int, y: Int, values: List<Value> }

fn Scene.cells(self, element: Element, palette: Palette) -> List<Station> {
  var cells = List<Station>()
  for y in 0..5 {
    for x in 0..5 {
      if not (@area.has(x, y) or @annex?.has(x, y) == true) { continue }
      strokes = @layers().filter(it => it.area.has(x, y))
      values = List.filled_by(span_of(@hours).size(), at => {
        levels = strokes
          .filter(it => span_of(it.hours).has(span_of(@hours).first + at))
          .filter_map(it => it.levels.of(element))
        palette.of(element)[levels[levels.size - 1]]
      })

      cells.push(Station { x, y, values })
    }
  }

  cells
}

// ## What's true of it

// One element in the district. A phrase is named by its position in `phrases`.
data Facts { cells: List<Station>, phrases: List<Phrase>, coverage: Coverage }

const opposites: List<(Text, Text)> = [
  ("in the north", "in the south"),
  ("in the south", "in the north"),
  ("in the east", "in the west"),
  ("in the west", "in the east"),
]

fn Facts.each_hour(self, holds: fn(Int) -> Bool) -> List<Bool> {
  List.filled_by(@cells[0].values.size, hour => holds(hour))
}

// The cells of the half that the words name, or all of them if they name none.
fn Facts.cells_in(self, place: Str) -> List<Station> {
  xs = @cells.map(cell => cell.x).sorted()
  ys = @cells.map(cell => cell.y).sorted()
  @cells.filter(cell => {
    east = 2 * cell.x - xs[0] - xs[xs.size - 1]
    south = 2 * cell.y - ys[0] - ys[ys.size - 1]
    [("north", -south), ("south", south), ("west", -east), ("east", east)].all(
      ((name, distance)) => distance > 0 or not place.ends_with(name)
    )
  })
}

fn Facts.count(self, phrase: Int, place: Str, hour: Int) -> Int {
  Phrase { at_least, at_most, .. } = @phrases[phrase]
  @cells_in(place).count(cell => at_least <= cell.values[hour] <= at_most)
}

fn Facts.reaches(self, phrase: Int, place: Str, hour: Int, percent: Int) -> Bool {
  count = @count(phrase, place, hour)
  count > 0 and count * 100 >= @cells_in(place).size * percent
}

// Whether README.md's thresholds let the phrase be said of the place. "" is the whole district.
fn Facts.allows(self, phrase: Int, place: Str, hour: Int) -> Bool {
  Coverage { widespread, scattered } = @coverage
  @reaches(phrase, "", hour, scattered)
    and (place == "in places" or @reaches(phrase, place, hour, widespread))
    and opposites.all(
      ((half, other)) => half != place or not @reaches(phrase, other, hour, scattered)
    )
}

// The first phrase that's widespread, or else the first that's scattered.
fn Facts.headline(self, hour: Int) -> Int? {
  for place in ["", "in places"] {
    for phrase in 0..@phrases.size {
      if @allows(phrase, place, hour) { return phrase }
    }
  }

  none
}

// The first phrase that's scattered in any hour.
fn Facts.most_notable(self) -> Int? {
  for phrase in 0..@phrases.size {
    if @each_hour(hour => @allows(phrase, "in places", hour)).has(true) { return phrase }
  }

  none
}

// Another phrase described the hour before, and this one didn't yet cover the place.
fn Facts.takes_over(self, phrase: Int, place: Str, hour: Int) -> Bool {
  percent = if place == "in places" { @coverage.scattered } else { @coverage.widespread }
  hour > 0
    and @headline(hour - 1) is some(previous)
    and previous != phrase
    and not @reaches(phrase, place, hour - 1, percent)
}

// ## What the text says

// One clause. `place` and `timing` are its words for them, which may be "".
data Statement { element: Element, phrase: Int, is_change: Bool, place: Text, timing: Text }

// `peak` is the timing of its "widespread", if it has one.
data Alert { extent: Statement, peak: Text? }

fn split_ending(words: Str, endings: [Text]) -> (Text, Text) {
  ending = endings.first_where(it => words.ends_with(" {it}")) else return (words, "")
  (words.trim_suffix(" {ending}"), ending)
}

fn read_statement(wording: PhraseTable, text: Str) -> Statement {
  (rest, timing) = split_ending(text, ["at first", "later", "for a time", "at times"])
  (words, place) = split_ending(rest, opposites.map(it => it.0) + ["in places"])
  for element in Element.all {
    for phrase, entry in wording.phrases.of(element) {
      if entry.words == words or entry.change == words {
        return Statement { element, phrase, is_change: entry.words != words, place, timing }
      }
    }
  }

  panic("the table doesn't have {words}")
}

fn read_alert(wording: PhraseTable, text: Str) -> Alert {
  (extent, peak) = text.cut_text(", widespread")
  Alert { extent: read_statement(wording, extent), peak: peak.map(it => "{it.trim()}") }
}

// ## Checking one against the other

// A warning's timing is exact, so it mustn't leave out an hour either.
fn timing_of(hours: [Bool]) -> Text {
  match hours.chunks_by(it => it).map(run => if run[0] { "#" } else { "." }).join("") {
    "#" => ""
    "#." => "at first"
    ".#" => "later"
    ".#." => "for a time"
    "." => "never"
    else => "at times"
  }
}

fn expect_warnings(facts: Facts, alerts: [Alert]) {
  var hazards = List<Int>()
  for phrase, entry in facts.phrases {
    is_present = facts.each_hour(hour => facts.count(phrase, "", hour) > 0).has(true)
    if entry.hazardous and is_present { hazards.push(phrase) }
  }

  expect alerts.map(alert => alert.extent.phrase) == hazards

  for alert in alerts {
    Statement { phrase, place, timing, is_change, .. } = alert.extent
    expect not is_change
    expect timing == timing_of(facts.each_hour(hour => facts.count(phrase, "", hour) > 0))
    expect facts
      .each_hour(hour => facts.count(phrase, place, hour) == facts.count(phrase, "", hour))
      .all(it => it)

    widespread = timing_of(facts.each_hour(hour => facts.allows(phrase, "", hour)))
    expect (alert.peak else if place == "" { timing } else { "never" }) == widespread
    if place == "" { expect alert.peak is none }
  }
}

// A reader takes a clause with no timing to last to the end, unless it has a sequel that's "later".
fn expect_supported(facts: Facts, said: Statement, has_sequel: Bool) {
  Statement { phrase, place, timing, is_change, .. } = said
  hours =
    facts.each_hour(hour => facts.headline(hour) == phrase and facts.allows(phrase, place, hour))
  final = hours.size - 1
  expect match timing {
    "at first" => hours[0] and final > 0
    "later" => hours[final] and final > 0
    "for a time" => final > 1 and hours[1..final].has(true)
    "at times" => hours.count(it => it) >= 2
    else => hours[..if has_sequel { hours.size.ceil_div(2) } else { hours.size }].all(it => it)
  }

  // Change words are for a clause that takes over from another phrase, and only for that.
  if facts.phrases[phrase].change is none { return }
  may_begin = facts.each_hour(
    hour => hours[hour] and match timing {
      "" | "at first" => hour == 0
      "later" => hour > 0 and hours[hour..].all(it => it)
      "for a time" => 0 < hour < final
      else => true
    }
  )

  // Nothing can begin in the middle of a widespread spell.
  expect facts
    .each_hour(hour => {
      may_begin[hour]
        and not (place == "" and hour > 0 and hours[hour - 1])
        and facts.takes_over(phrase, place, hour) == is_change
    })
    .has(true)
}

// `clauses` is empty if the element has no sentence.
fn expect_sentence(facts: Facts, clauses: [Statement], alerts: [Alert]) {
  for at, said in clauses {
    expect_supported(facts, said, has_sequel: clauses[at + 1..].any(it => it.timing == "later"))
  }

  // An opening spell with no timing is a long "at first".
  is_news = clauses.any(said => {
    timing: Text = if said.timing == "" and clauses.size > 1 { "at first" } else { said.timing }
    not alerts.any(alert => alert.extent == Statement { ..said, timing })
  })

  expect clauses.is_empty() or is_news

  // The opening and closing spells are worded, if only by a warning.
  worded = if clauses.is_empty() { alerts.map(alert => alert.extent) } else { copy clauses }
  for hour in [0, facts.cells[0].values.size - 1] {
    if facts.headline(hour) is some(phrase) { expect worded.any(it => it.phrase == phrase) }
  }
}

// The sentence that's due to the most notable phrase. One that describes an hour has a clause.
fn Facts.aside(self, element: Element) -> Statement? {
  phrase = try @most_notable()
  if @phrases[phrase].hazardous or @each_hour(hour => @headline(hour) == phrase).has(true) {
    return none
  }

  hours = @each_hour(hour => @allows(phrase, "in places", hour))
  var places = List<Text>()
  for hour, is_meant in hours {
    half = opposites.first_where(it => @allows(phrase, it.0, hour))?.0
    if is_meant { places.push_unique(half else "in places") }
  }

  place: Text = if places is [only] { only } else { "in places" }
  Statement { element, phrase, is_change: false, place, timing: timing_of(hours) }
}

fn expect_true_text(scene: Scene, wording: PhraseTable, palette: Palette) {
  text = scene.paragraph(wording, palette).text().lower_ascii()
  var parts = text.trim_suffix(".").split_text(". ").list(), alerts = List<Alert>()
  if text == "nothing to report." {
    parts.clear()
  } else if parts[0].strip_prefix("warning: ") is some(rest) {
    alerts = rest.split_text("; ").map(it => read_alert(wording, it))
    parts.remove(0)
  }

  sentences = parts.map(part => part.split_text(", ").map(it => read_statement(wording, it)))
  expect alerts.map(alert => Int(alert.extent.element)).is_sorted()
  expect sentences.map(it => Int(it[0].element)).is_sorted()

  for element in Element.all {
    facts = Facts {
      cells: scene.cells(element, palette),
      phrases: wording.phrases.of(element),
      coverage: wording.coverage,
    }

    own_alerts = alerts.filter(alert => alert.extent.element == element)
    var own_sentences = sentences.filter(it => it[0].element == element)
    worded = own_sentences.flat_map(it => it) + own_alerts.map(alert => alert.extent)
    if facts.most_notable() is some(phrase) { expect worded.any(said => said.phrase == phrase) }
    if facts.aside(element) is some(due) {
      expect own_sentences.pop() is some([said]) and said == due
    }

    expect own_sentences.size <= 1
    clauses = own_sentences.flat_map(it => it)
    expect clauses.all(said => said.element == element)
    expect_warnings(facts, own_alerts)
    expect_sentence(facts, clauses, own_alerts)
  }
}

// ## The phrase tables

fn example_table() -> PhraseTable { example_setup().wording.value }

const example_palette: Palette = ByElement {
  rain: [29, 30, 69, 70, 0],
  wind: [19, 39, 62, 88, 89],
  temperature: [10, -10, 0, 28, 38],
}

test "the example's text is supported by the cells, and names every hazard" (scene: Scene) {
  expect_true_text(scene, example_table(), example_palette)
}

data Entry { levels: Ends, hazardous: Bool, has_change: Bool }

// Each level is its own value.
const plain_palette: Palette = by_element(_ => [0, 1, 2, 3, 4])

// Wind's second phrase is "wind-1", and its change words "to-wind-1".
fn table_of(entries: ByElement<List<Entry>>, shares: (Percent, Percent)) -> PhraseTable {
  phrases: ByElement<Phrases> = by_element(element => {
    List.filled_by(entries.of(element).size, at => {
      Entry { levels, hazardous, has_change } = entries.of(element)[at]
      Phrase {
        words: "{element.name}-{at}",
        at_least: i16(span_of(levels).first),
        at_most: i16(span_of(levels).last),
        hazardous,
        change: if has_change { "to-{element.name}-{at}" } else { none },
      }
    })
  })

  coverage = Coverage { widespread: max(shares.0, shares.1), scattered: min(shares.0, shares.1) }
  PhraseTable { coverage, phrases }
}

test "the text from a phrase for each value is supported, and names every hazard" (
  scene: Scene,
  has_change: Bool,
) {
  entries = [4, 3, 2, 1, 0].map(level => {
    Entry { levels: (level, level), hazardous: level >= 2, has_change }
  })

  expect_true_text(scene, table_of(by_element(_ => entries), (70, 30)), plain_palette)
}

type Entries = List<Entry> where it.size <= 6

test "the text from any table, with overlaps and gaps, is supported and names every hazard" (
  scene: Scene,
  entries: ByElement<Entries>,
  shares: (Percent, Percent),
) {
  wording = table_of(by_element(element => entries.of(element)), shares)
  expect_true_text(scene, wording, plain_palette)
}

// This tries every pair of hours in a district of four cells, with ranges that overlap and with a
// gap between them. A clause that's "later" then has just one hour to begin in.
test "change words are used just when their phrase is new to the place" {
  levels = each([(2, 2), (1, 2), (0, 0)], [(2, 2), (0, 0)])
  entries = levels.map(it => Entry { levels: it, hazardous: false, has_change: true })
  wording = table_of(ByElement { rain: entries, wind: [], temperature: [] }, (75, 50))
  for day in 0..3.pow(8) {
    strokes = List.filled_by(8, at => {
      (hour, x, y) = (at / 4, at / 2 % 2, at % 2)
      Stroke {
        hours: (hour, hour),
        area: Area { columns: (x, x), rows: (y, y) },
        levels: by_element(_ => day / 3.pow(at) % 3),
      }
    })

    area = Area { columns: (0, 1), rows: (0, 1) }
    expect_true_text(Scene { strokes, area, annex: none, hours: (0, 1) }, wording, plain_palette)
  }
}

// ## With values missing

// Cells that nobody has given a value.
data Hole { element: Element, hours: Ends, area: Area }

fn is_missing(holes: [Hole], element: Element, hour: Int, x: Int, y: Int) -> Bool {
  holes.any(it => it.element == element and span_of(it.hours).has(hour) and it.area.has(x, y))
}

// No edit takes a value away, so this copies the rest into a new grid.
fn with_holes(whole: Grid, holes: [Hole]) -> Grid {
  var grid = Grid.new(whole.shape)
  for element in Element.all {
    for hour in 0..5 {
      values = List.filled_by(25, at => {
        (x, y) = (at % 5, at / 5)
        value = whole.cells(element, hour, y, span(x, x))[0]
        if is_missing(holes, element, hour, x, y) { none } else { value }
      })

      grid.apply([Patch { element, hours: span(hour, hour), block: everywhere.block(), values }])
    }
  }

  grid
}

// The element's values in the call's cells and hours.
fn Scene.values(self, element: Element, palette: Palette, holes: [Hole]) -> List<Value?> {
  @cells(element, palette).flat_map(cell => {
    List.filled_by(cell.values.size, at => {
      is_lost = is_missing(holes, element, span_of(@hours).first + at, cell.x, cell.y)
      if is_lost { none } else { some(cell.values[at]) }
    })
  })
}

// An element that has all its values is compared with the scene's paragraph, which the tests above
// check.
fn expect_every_warning(scene: Scene, holes: [Hole], wording: PhraseTable, palette: Palette) {
  whole = scene.paragraph(wording, palette)
  full_text = whole.text()
  usual = full_text.strip_prefix("Warning: ").map(rest => rest.cut('.').0.split_text("; ").list())
  var warnings = List<Text>(), is_complete = true
  for element in Element.all {
    values = scene.values(element, palette, holes)
    if values.has(none) {
      is_complete = false
      for phrase in wording.phrases.of(element) {
        fits = values.any(it => it is some(value) and phrase.at_least <= value <= phrase.at_most)
        if phrase.hazardous and fits { warnings.push("{phrase.words}, extent unknown") }
      }
    } else {
      for text in usual else [] {
        if read_alert(wording, text).extent.element == element { warnings.push(text) }
      }
    }
  }

  report = scene.answer(wording, with_holes(scene.grid(palette), holes)).reports[0]
  warning: Text? = if warnings.is_empty() { none } else { "Warning: {warnings.join("; ")}." }
  said = if is_complete { whole } else { Paragraph { warning, others: [] } }
  expect report == Report { said, is_complete, figures: none }
}

test "whichever values are missing, the rest get their warnings" (scene: Scene, holes: List<Hole>) {
  expect_every_warning(scene, holes, example_table(), example_palette)
}

test "with any table, whichever values are missing, the rest get their warnings" (
  scene: Scene,
  holes: List<Hole>,
  entries: ByElement<Entries>,
  shares: (Percent, Percent),
) {
  wording = table_of(by_element(element => entries.of(element)), shares)
  expect_every_warning(scene, holes, wording, plain_palette)
}

// ## Bulletins

// What each of the grid's hours is to a bulletin.
type Role = gap | opens_period | goes_on

fn periods_of(roles: [Role]) -> List<Ends> {
  var periods = List<Ends>()
  for at, role in roles {
    hour = Five.of(at) else panic("the grid has five hours")
    if role is :goes_on and periods.last()?.1 == at - 1 {
      periods[periods.size - 1].1 = hour
    } else if role is not :gap {
      periods.push((hour, hour))
    }
  }

  periods
}

// README.md's clock times for the hours, with a space before them. They're built an hour at a time.
fn clock_times(hours: [Bool], start: Int) -> Text {
  var text = ""
  for at in 1..hours.size {
    time = "{((start + at) % 24).zero_pad(2)}:00"
    if hours[at] and not hours[at - 1] {
      text.add(if text == "" { " from {time}" } else { " and from {time}" })
    } else if hours[at - 1] and not hours[at] {
      text.add(if text == "" { " until {time}" } else { " to {time}" })
    }
  }

  text
}

// Gives one of a forecast's warnings the times that the cells call for.
fn Scene.retimed(self, warning: Str, start: Int, wording: PhraseTable, palette: Palette) -> Text {
  if warning.ends_with(", extent unknown") { return warning }
  Alert { extent, peak } = read_alert(wording, warning)
  Statement { element, phrase, place, .. } = extent
  phrases = wording.phrases.of(element)
  facts = Facts { cells: @cells(element, palette), phrases, coverage: wording.coverage }
  text = "{phrases[phrase].words} {place}".trim()
    + clock_times(facts.each_hour(hour => facts.count(phrase, "", hour) > 0), start)
  if peak is none { return text }
  "{text}, widespread{clock_times(facts.each_hour(hour => facts.allows(phrase, "", hour)), start)}"
}

fn Scene.figures(self, palette: Palette) -> Text {
  ByElement { rain, wind, temperature } = by_element(element => {
    @cells(element, palette).flat_map(cell => cell.values).sorted().reversed()
  })

  "High {temperature[0]}, low {temperature[temperature.size - 1]}. Wind up to {wind[0]}."
    + if rain[0] == 0 { "" } else { " Chance of rain up to {rain[0]}%." }
}

// Starts from the forecast for the scene's hours, which the tests above check.
fn Scene.period_text(self, grid: Grid, start: Int, wording: PhraseTable, palette: Palette) -> Text {
  Report { said, is_complete, .. } = @answer(wording, grid).reports[0]
  ending: Text = if is_complete { @figures(palette) } else { "Forecast incomplete." }
  text = "{said.text()} {ending}".trim()
  warned = text.strip_prefix("Warning: ") else return text
  (warnings, rest) = warned.cut('.')
  timed = warnings.split_text("; ").map(warning => @retimed(warning, start, wording, palette))
  "Warning: {timed.join("; ")}.{rest else ""}"
}

data Request { clock: HourOfDay, roles: [Role; 5] } where roles.any(role => role is not :gap)

fn text_within(answer: Answer, wording: PhraseTable, max_length: MaxLength?) -> Text {
  Answer { ..answer, call: Call { ..answer.call, max_length } }.text(wording.links)
}

fn expect_true_bulletin(
  scene: Scene,
  holes: [Hole],
  request: Request,
  wording: PhraseTable,
  palette: Palette,
) {
  grid = with_holes(scene.grid(palette), holes)
  spans = periods_of(request.roles)
  periods = Periods.of(spans.map(ends => Period { name: "at_{ends.0}", hours: span_of(ends) }))
  asked = Bulletin { clock: request.clock, periods: periods else panic("bad periods") }
  answer = scene.answer_to(:bulletin(Frozen.of(asked)), wording, grid)
  expected = spans.map(hours => {
    text = Scene { ..scene, hours }.period_text(grid, request.clock + hours.0, wording, palette)
    "at {hours.0}: {text}"
  })

  expect text_within(answer, wording, none) == expected.join(" | ")
  expect text_within(answer, wording, 1) == bare_minimum(expected)

  // "Forecast incomplete." has 20 characters, so one of these limits falls in each.
  for limit in 1..expected.join(" | ").size by 20 {
    expect_gaps_admitted(text_within(answer, wording, limit), expected)
  }
}

// Each period that's shown says that it's incomplete just if its full text does.
fn expect_gaps_admitted(text: Str, periods: [Text]) {
  for shown in text.split_text(" | ") {
    full = periods.first_where(it => it.starts_with(shown)) else panic("no period has {shown}")
    expect shown.ends_with("Forecast incomplete.") == full.ends_with("Forecast incomplete.")
  }
}

// The first sentence, the warnings, and their periods' "Forecast incomplete." These tables have no
// full stops in their words.
fn bare_minimum(periods: [Text]) -> Text {
  kept = periods[..1] + periods[1..].filter(text => text.contains("Warning: "))
  kept.map(it => if it.ends_with("incomplete.") { it } else { "{it.cut('.').0}." }).join(" | ")
}

test "a period is its forecast, with the times and figures of its cells" (
  scene: Scene,
  request: Request,
) {
  expect_true_bulletin(scene, [], request, example_table(), example_palette)
}

test "with any table and missing values, a period is its forecast with times and figures" (
  scene: Scene,
  holes: List<Hole>,
  request: Request,
  entries: ByElement<Entries>,
  shares: (Percent, Percent),
) {
  wording = table_of(by_element(element => entries.of(element)), shares)
  expect_true_bulletin(scene, holes, request, wording, plain_palette)
}

// This tries every run of five hours in which gales are absent, in one cell or everywhere.
test "both parts of a warning have the times of just their hours" {
  wording = example_table()
  holes: List<Hole> = each([], [Hole { element: :rain, hours: (4, 4), area: everywhere }])
  request = Request { clock: 22, roles: [:goes_on; 5] }
  for day in 0..3.pow(5) {
    strokes = List.filled_by(5, hour => {
      kind = day / 3.pow(hour) % 3
      Stroke {
        hours: (hour, hour),
        area: if kind == 1 { Area { columns: (0, 0), rows: (0, 0) } } else { everywhere },
        levels: ByElement { rain: none, wind: if kind == 0 { 0 } else { 2 }, temperature: none },
      }
    })

    scene = Scene { strokes, area: everywhere, annex: none, hours: (0, 4) }
    expect_true_bulletin(scene, holes, request, wording, example_palette)
  }
}
