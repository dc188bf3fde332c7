// Chooses what to say of one element through the hours of a forecast or a period:
// - a warning for each hazard
// - an outline, whose clauses say how the weather begins, changes and ends
// - an aside, which is a sentence for the most notable phrase if neither of those has it
import ./phrases { PhraseId }
import ./summary { Mention, Place, Summary, Survey }
import ./support { Weather }

// One thing that a paragraph says.
pub data Clause {
  mention: Mention,
  hours: List<Bool>,        // for each of the call's hours, whether the clause speaks of it
  is_change: Bool = false,  // whether change words are due, as src/change.stet decides
} where hours.has(true)

fn Clause.new(mention: Mention, take hours: List<Bool>) -> Clause {
  proved require hours.has(true)

  claim result.mention == mention and result.hours == old hours and not result.is_change

  Clause { mention, hours }
}

pub type Timing = throughout | at_first | later | for_a_time | at_times

pub fn Clause.timing(self) -> Timing {
  spec final = @hours.size - 1
  claim (result is :throughout) == every at in 0..=final { @hours[at] }
  claim (result is :at_times) == any a in 0..=final, b in a..=final, c in b..=final {
    @hours[a] and not @hours[b] and @hours[c]
  }

  claim if result is :at_first { @hours[0] and not @hours[final] }
  claim if result is :later { not @hours[0] and @hours[final] }
  claim if result is :for_a_time { not @hours[0] and not @hours[final] }

  first = @first_hour()
  last = @hours.find_last_where(is_meant => is_meant) else panic("a clause has an hour")
  if @hours[first..last].has(false) { return :at_times }
  match (first == 0, last == @hours.size - 1) {
    (true, true) => :throughout
    (true, false) => :at_first
    (false, true) => :later
    (false, false) => :for_a_time
  }
}

pub fn Clause.first_hour(self) -> Size { @hours.find(true) else panic("a clause has an hour") }

// The clause speaks of some hours, and the mention for each of those bears it out.
pub spec fn agrees(clause: Clause, mentions: [Mention?]) -> Bool {
  clause.hours.size == mentions.size and clause.hours.has(true) and every at in 0..mentions.size {
    if clause.hours[at] { mentions[at] is some(it) and implies(it, clause.mention) }
  }
}

// Whatever is true of a half or of the whole district is also true in places.
pub spec fn implies(known: Mention, said: Mention) -> Bool {
  known.phrase == said.phrase and (known.place == said.place or said.place is :scattered)
}

// Speaks of the hours in which the phrase has a place. Weather that moves about is scattered.
fn clause_from(phrase: PhraseId, places: [Place?]) -> Clause {
  proved require any place in places { place is not none }

  Clause(Mention { phrase, place: common_place(places) }, places.map(place => place is not none))
}

// The place that all the hours agree on, if they do.
fn common_place(places: [Place?]) -> Place {
  claim result is :scattered or every place in places { place is none or place == result }

  known = places.filter_map(place => place)
  if known.first() is some(first) and known.all(place => place == first) {
    first
  } else {
    :scattered
  }
}

fn place_of(phrase: PhraseId, mention: Mention?) -> Place? {
  if mention is some(it) and it.phrase == phrase { it.place } else { none }
}

// ## The warnings

// A hazardous phrase. `extent` speaks of every hour in which it fits a cell.
pub data Warning {
  extent: Clause,
  peak: Clause?,  // the hours in which it's widespread, if that's only some of them
}

pub spec fn warns_of(warning: Warning, phrase: Int, at: Int) -> Bool {
  warning.extent.mention.phrase == phrase and warning.extent.hours.get(at) == true
}

pub spec fn is_founded(warning: Warning, summaries: [Summary]) -> Bool {
  agrees_with_hazards(warning.extent, summaries)
    and (every at, summary in summaries {
      every it in summary.hazards {
        if it.phrase == warning.extent.mention.phrase { warning.extent.hours[at] }
      }
    })
    and if warning.peak is some(peak) {
      agrees_with_hazards(peak, summaries)
        and peak.mention.phrase == warning.extent.mention.phrase
        and peak.mention.place is :widespread
    }
}

pub spec fn agrees_with_hazards(clause: Clause, summaries: [Summary]) -> Bool {
  clause.hours.size == summaries.size and clause.hours.has(true) and every at in 0..summaries.size {
    if clause.hours[at] {
      any it in summaries[at].hazards { implies(it, clause.mention) }
    }
  }
}

// There's one for each hazard, however small or brief, in the order of the phrase table.
pub fn warnings(summaries: [Summary]) -> List<Warning> {
  claim every warning in result { is_founded(warning, summaries) }
  claim every at, summary in summaries {
    every hazard in summary.hazards {
      any warning in result { warns_of(warning, hazard.phrase, at) }
    }
  }

  var found = List<Warning>()
  for phrase in 0..phrases.max_phrases {
    invariant every at, summary in summaries {
      every hazard in summary.hazards {
        if hazard.phrase < phrase {
          any warning in found { warns_of(warning, hazard.phrase, at) }
        }
      }
    }

    if warning_about(u8(phrase), summaries) is some(warning) { found.push(warning) }
  }

  found
}

fn warning_about(phrase: PhraseId, summaries: [Summary]) -> Warning? {
  claim if result is some(warning) { is_founded(warning, summaries) }
  claim every at, summary in summaries {
    if summary.hazards.any(it => it.phrase == phrase) {
      result is some(warning) and warns_of(warning, phrase, at)
    }
  }

  if not summaries.any(summary => summary.hazard_place(phrase) is not none) { return none }
  places = summaries.map(summary => summary.hazard_place(phrase))
  extent = clause_from(phrase, places)
  worst = places.map(place => place is :widespread)
  if extent.mention.place is :widespread or not worst.has(true) {
    return Warning { extent, peak: none }
  }

  Warning { extent, peak: Clause(Mention { phrase, place: :widespread }, worst) }
}

// One element's hazards. If it lacks a value, nobody can say where or when they stop.
pub type Hazards = located(List<Warning>) | unlocated(List<PhraseId>)

pub spec fn Hazards.ids(self) -> List<PhraseId> {
  match self {
    :located(found) => found.map(warning => warning.extent.mention.phrase)
    :unlocated(ids) => ids
  }
}

pub fn hazards(surveys: [Survey]) -> Hazards {
  claim (result is :unlocated(_)) == any survey in surveys { survey is :partial(_) }
  claim if result is :located(found) {
    found == warnings(surveys.filter_map(survey => survey.summary()))
  }

  claim every id: PhraseId {
    result.ids().has(id) == any survey in surveys { survey.has_hazard(id) }
  }

  if surveys.all(survey => survey is :whole(_)) {
    summaries = surveys.filter_map(survey => survey.summary())
    prove summaries.size == surveys.size
      and every at, summary in summaries { surveys[at] == :whole(summary) }
    prove every warning in warnings(summaries) {
      any survey in surveys { survey.has_hazard(warning.extent.mention.phrase) }
    }

    return :located(warnings(summaries))
  }

  var found = List<PhraseId>()
  for phrase in 0..phrases.max_phrases {
    if surveys.any(survey => survey.has_hazard(u8(phrase))) { found.push(u8(phrase)) }
  }

  :unlocated(found)
}

// ## The outline

// Weather that comes and goes is only passed over for other such weather that's as notable.
spec fn words_interludes(clauses: [Clause], mentions: [Mention?]) -> Bool {
  every at, mention in mentions {
    if is_interlude(at, mentions) and mention is some(it) {
      any clause in clauses {
        clause.mention.phrase <= it.phrase and speaks_between(clause, mentions)
      }
    }
  }
}

spec fn speaks_between(clause: Clause, mentions: [Mention?]) -> Bool {
  any at, is_meant in clause.hours { is_meant and is_between_changes(at, mentions) }
}

// The hour has a phrase that comes and goes, with other weather both before and after.
spec fn is_interlude(at: Int, mentions: [Mention?]) -> Bool {
  mentions.get(at) is some(some(it))
    and (any earlier in 0..at { mentions[earlier]?.phrase != it.phrase })
    and any later in at..mentions.size { mentions[later]?.phrase != it.phrase }
}

// The weather has changed by this hour, and will change again.
spec fn is_between_changes(at: Int, mentions: [Mention?]) -> Bool {
  0 <= at < mentions.size
    and (any earlier in 0..=at { mentions[earlier] != mentions[0] })
    and any later in at..mentions.size { mentions[later] != mentions[mentions.size - 1] }
}

// Says how the hours begin, what stands out in between, and how they end, in that order. That's at
// most five clauses, however changeable the weather is.
pub fn outline(summaries: [Summary]) -> List<Clause> {
  require not summaries.is_empty()

  claim every clause in result { agrees(clause, summaries.map(summary => summary.headline)) }
  claim every clause in result { not clause.is_change }
  claim if summaries[0].headline is not none {
    any clause in result { clause.hours[0] }
  }

  claim if summaries[summaries.size - 1].headline is not none {
    any clause in result { clause.hours[summaries.size - 1] }
  }

  claim words_interludes(result, summaries.map(summary => summary.headline))

  headlines = summaries.map(summary => summary.headline)
  final = headlines.size - 1
  opening_end = headlines.find_where(it => it != headlines[0]) else headlines.size
  closing_start = (headlines.find_last_where(it => it != headlines[final]) else -1) + 1

  var clauses = middle_clauses(headlines)
  spec middle = clauses
  if headlines[0] is some(mention) and not clauses.any(clause => clause.hours[0]) {
    hours = List.filled_by(headlines.size, at => at < opening_end)
    prove hours[0]
    clauses.push(Clause(mention, hours))
  }

  if headlines[final] is some(mention) and not clauses.any(clause => clause.hours[final]) {
    hours = List.filled_by(headlines.size, at => at >= closing_start)
    prove hours[final]
    clauses.push(Clause(mention, hours))
  }

  sorted = clauses.sorted_by(clause => clause.first_hour())
  proof interludes_stay_worded(middle, sorted, headlines)
  sorted
}

proof fn interludes_stay_worded(clauses: [Clause], more: [Clause], mentions: [Mention?]) {
  require words_interludes(clauses, mentions) and every clause in clauses { more.has(clause) }

  claim words_interludes(more, mentions)
}

// Says what stands out between the opening and closing spells.
fn middle_clauses(headlines: [Mention?]) -> List<Clause> {
  claim every clause in result { agrees(clause, headlines) and not clause.is_change }
  claim words_interludes(result, headlines)

  start = spell_length(headlines)
  end = max(start, headlines.size - spell_length(headlines.reversed()))
  prove every at in 0..headlines.size {
    if is_interlude(at, headlines) { start <= at < end }
  }

  between = headlines[start..end].filter_map(it => it?.phrase)
  chosen = featured(between, headlines.size)
  clauses = chosen.map(phrase => clause_about(phrase, headlines, start, end))
  prove every at, clause in clauses {
    clause.mention.phrase == chosen[at] and speaks_between(clause, headlines)
  }

  clauses
}

// How many hours the first spell lasts. A widespread one takes in the patchy hours of its phrase
// that lead from it to other weather, since those aren't news.
fn spell_length(headlines: [Mention?]) -> Size {
  claim result <= headlines.size
  claim every at in 0..result { headlines[at]?.phrase == headlines[0]?.phrase }
  claim result == headlines.size or any at in 0..=result { headlines[at] != headlines[0] }

  first = headlines[0]
  steady = headlines.find_where(it => it != first) else return headlines.size
  other = headlines.find_where(it => it?.phrase != first?.phrase) else return steady
  if first?.place is :widespread and not headlines[steady..other].has(first) {
    other
  } else {
    steady
  }
}

// Given the phrase of each hour between the opening and closing spells, returns the most notable,
// and any that takes more than a third of the call's hours.
fn featured(between: [PhraseId], hour_count: Size) -> List<PhraseId> {
  claim every phrase in result { between.has(phrase) }
  claim if between.min() is some(phrase) { result.has(phrase) }

  var chosen = List<PhraseId>()
  for at, phrase in between {
    invariant every done in between[..at] {
      if done == between.min() { chosen.has(done) }
    }

    if phrase == between.min() or between.count(it => it == phrase) * 3 > hour_count {
      chosen.push_unique(phrase)
    }
  }

  chosen
}

// Speaks of the hours in which the phrase is widespread, if there are any in `start..end`, or else
// of those in which it's patchy.
fn clause_about(phrase: PhraseId, headlines: [Mention?], start: Size, end: Size) -> Clause {
  proved require start <= end <= headlines.size
  proved require any at in start..end { headlines[at]?.phrase == phrase }

  claim result.mention.phrase == phrase and any at in start..end { result.hours.get(at) == true }
  claim agrees(result, headlines) and not result.is_change

  widespread = Mention { phrase, place: :widespread }
  if headlines[start..end].has(widespread) {
    return Clause(widespread, headlines.map(it => it == widespread))
  }

  places = headlines.map(it => if it == widespread { none } else { place_of(phrase, it) })
  clause_from(phrase, places)
}

// ## The aside

// A clause for the most notable phrase, unless it's worded already, as a hazard always is.
pub fn aside(summaries: [Summary], warned: [Warning], clauses: [Clause]) -> Clause? {
  claim every weather: Weather {
    if weather.is_summed_up_by(summaries) {
      weather.words_most_notable(warned, clauses, result)
        and if result is some(clause) { weather.supports_aside(clause) }
    }
  }

  clause = try most_notable(summaries)
  phrase = clause.mention.phrase
  is_worded = warned.any(it => it.extent.mention.phrase == phrase)
    or clauses.any(it => it.mention.phrase == phrase)
  if is_worded { none } else { clause }
}

// The most notable phrase that may be said of any hour, with all the hours that it may be said of.
fn most_notable(summaries: [Summary]) -> Clause? {
  claim if result is some(clause) {
    agrees(clause, summaries.map(summary => summary.most_notable)) and not clause.is_change
  }

  claim every at, summary in summaries {
    if summary.most_notable is some(it) {
      result is some(clause)
        and clause.mention.phrase <= it.phrase
        and clause.hours.get(at) == (clause.mention.phrase == it.phrase)
    }
  }

  phrase = try summaries.filter_map(summary => summary.most_notable?.phrase).min()
  clause_from(phrase, summaries.map(summary => place_of(phrase, summary.most_notable)))
}
