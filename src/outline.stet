// Finds the changes in one element through a call's hours, and chooses which to word.
import ./phrases { PhraseId }
import ./summary { Mention, Place, Summary }

// One thing that a paragraph says.
pub data Clause {
  mention: Mention,
  hours: List<Bool>,        // for each of the call's hours, whether the clause speaks of it
  is_change: Bool = false,  // whether it takes over from another phrase
}

pub type Timing = throughout | at_first | later | for_a_time | at_times

pub fn Clause.timing(self) -> Timing {
  first = @first_hour()
  last = @hours.find_last_where(is_meant => is_meant) else panic("a clause has an hour")
  if @hours[first..last].has(false) { return :at_times }
  match (first == 0, last == @hours.size - 1) {
    (true, true) => :throughout
    (true, false) => :at_first
    (false, true) => :later
    (false, false) => :for_a_time
  }
}

fn Clause.first_hour(self) -> Size { @hours.find(true) else panic("a clause has an hour") }

// A hazardous phrase. `extent` speaks of every hour in which it fits a cell.
pub data Warning {
  extent: Clause,
  peak: Clause?,  // the hours in which it's widespread, if that's only some of them
}

// There's one for each hazard, however small or brief, in the order of the phrase table.
pub fn warnings(summaries: [Summary]) -> List<Warning> {
  var found = List<Warning>()
  for phrase in 0..phrases.max_phrases {
    if warning_about(u8(phrase), summaries) is some(warning) { found.push(warning) }
  }

  found
}

fn warning_about(phrase: PhraseId, summaries: [Summary]) -> Warning? {
  if not summaries.any(summary => summary.hazard_place(phrase) is not none) { return none }
  places = summaries.map(summary => summary.hazard_place(phrase))
  extent = Clause {
    mention: Mention { phrase, place: common_place(places) },
    hours: places.map(place => place is not none),
  }

  peak = Clause {
    mention: Mention { phrase, place: :widespread },
    hours: places.map(place => place is :widespread),
  }

  Warning { extent, peak: if peak.hours.has(true) and peak != extent { peak } else { none } }
}

// Says how the hours begin, what stands out in between, and how they end, in that order. That's at
// most five clauses, however changeable the weather is.
pub fn outline(summaries: [Summary]) -> List<Clause> {
  require not summaries.is_empty()

  headlines = summaries.map(summary => summary.headline)
  final = headlines.size - 1
  opening_end = headlines.find_where(it => it != headlines[0]) else headlines.size
  closing_start = (headlines.find_last_where(it => it != headlines[final]) else final) + 1
  between = headlines[opening_end..closing_start].filter_map(it => it?.phrase)

  var clauses = featured(between, headlines.size).map(phrase => clause_about(phrase, headlines))
  if headlines[0] is some(mention) and not clauses.any(clause => clause.hours[0]) {
    clauses.push(
      clause_of(mention, List.filled_by(headlines.size, at => at < opening_end), headlines)
    )
  }

  if headlines[final] is some(mention) and not clauses.any(clause => clause.hours[final]) {
    hours = List.filled_by(headlines.size, at => at >= closing_start)
    clauses.push(clause_of(mention, hours, headlines))
  }

  clauses.sorted_by(clause => clause.first_hour())
}

// Given the phrase of each hour between the opening and closing spells, returns the most notable,
// and any that takes more than a third of the call's hours.
fn featured(between: [PhraseId], hour_count: Size) -> List<PhraseId> {
  var chosen = List<PhraseId>()
  for phrase in between {
    if phrase == between.min() or between.count(it => it == phrase) * 3 > hour_count {
      chosen.push_unique(phrase)
    }
  }

  chosen
}

// Speaks of the hours in which the phrase is widespread, if there are any, or else of all of its.
fn clause_about(phrase: PhraseId, headlines: [Mention?]) -> Clause {
  widespread = Mention { phrase, place: :widespread }
  if headlines.has(widespread) {
    return clause_of(widespread, headlines.map(it => it == widespread), headlines)
  }

  places = headlines.map(it => place_of(phrase, it))
  mention = Mention { phrase, place: common_place(places) }
  clause_of(mention, places.map(place => place is not none), headlines)
}

fn place_of(phrase: PhraseId, mention: Mention?) -> Place? {
  if mention is some(it) and it.phrase == phrase { it.place } else { none }
}

// The place that all the hours agree on. Weather that moves about is scattered.
fn common_place(places: [Place?]) -> Place {
  known = places.filter_map(place => place)
  if known.first() is some(first) and known.all(place => place == first) {
    first
  } else {
    :scattered
  }
}

fn clause_of(mention: Mention, take hours: List<Bool>, headlines: [Mention?]) -> Clause {
  is_change = hours.find(true) is some(first)
    and first > 0
    and headlines[first - 1] is some(previous)
    and previous.phrase != mention.phrase
  Clause { mention, hours, is_change }
}
