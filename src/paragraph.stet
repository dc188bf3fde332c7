// Puts a district's hourly summaries into words. Given a `start`, which is when the first of those
// hours begins, warnings have clock times.
import unicode
import ./clock { HourOfDay }
import ./elements { ByElement, Element, by_element }
import ./outline { Clause, Hazards, Timing, Warning }
import ./phrases { Links, PhraseTable, Phrases, Words }
import ./summary { Mention, Place, Summary, Survey }
import ./support { Weather }

// What's chosen to be said of one element.
pub data Topic {
  warnings: List<Warning>,
  clauses: List<Clause>,
  aside: Clause?,  // its most notable phrase, if neither a warning nor a clause has that
}

// The sentences are kept apart, since the table's own words may have full stops in them.
pub data Paragraph { warning: Text?, others: List<Text> }

pub fn Paragraph.sentence_count(self) -> Int { Int(@warning is not none) + @others.size }

pub spec fn Paragraph.sentences(self) -> [[u8]] {
  if @warning is some(warning) { [warning] + @others } else { @others }
}

pub fn Paragraph.text(self) -> Text {
  claim result == @sentences().join(" ")

  warning = @warning else return @others.join(" ")
  ([warning] + @others).join(" ")
}

// All that's said of a call that lacks a value. Returns none if there's nothing to warn of.
pub fn warn(wording: PhraseTable, hours: [ByElement<Survey>], start: HourOfDay?) -> Text? {
  hazards = by_element(element => outline.hazards(hours.map(hour => hour.of(element))))
  warning_sentence(wording, hazards, start)
}

// The topic is true of any weather that the summaries are true of.
pub spec fn follows_from(topic: Topic, summaries: [Summary]) -> Bool {
  every weather: Weather {
    if weather.is_summed_up_by(summaries) { weather.bears_out(topic) }
  }
}

pub fn topic(summaries: [Summary]) -> Topic {
  claim follows_from(result, summaries)

  warnings = outline.warnings(summaries)
  clauses = outline.outline(summaries)
  prove every clause in clauses, weather: Weather {
    if weather.is_summed_up_by(summaries) {
      weather.supports_clause(clause) and weather.supports_change(clause)
    }
  }

  prove every warning in warnings, weather: Weather {
    if weather.is_summed_up_by(summaries) { weather.supports_both_parts(warning) }
  }

  Topic { warnings, clauses, aside: outline.aside(summaries, warnings, clauses) }
}

// The warnings come first, and then each element's sentence and its aside.
pub fn word(wording: PhraseTable, topics: ByElement<Topic>, start: HourOfDay?) -> Paragraph {
  claim names_warnings(result.warning else "", wording, topics)

  links = wording.links
  hazards: ByElement<Hazards> = by_element(element => :located(topics.of(element).warnings))
  var said = Paragraph { warning: warning_sentence(wording, hazards, start), others: [] }
  for element in Element.all {
    known = wording.phrases.of(element)
    Topic { warnings, clauses, aside } = topics.of(element)

    // A sentence is left out if it would only repeat a warning.
    if not clauses.all(clause => warnings.any(warning => repeats(known, clause, warning))) {
      said.others.push(sentence(word_outline(links, known, clauses)))
    }

    if aside is some(clause) {
      said.others.push(sentence(word_outline(links, known, [clause])))
    }
  }

  if said.sentence_count() == 0 { said.others.push(sentence(links.nothing)) }
  said
}

// The text has the words of every hazard that's warned of.
pub spec fn names_warnings(text: [u8], wording: PhraseTable, topics: ByElement<Topic>) -> Bool {
  every element in Element.all, warning in topics.of(element).warnings {
    names(text, wording.phrases.of(element), warning.extent.mention.phrase)
  }
}

pub spec fn names(text: [u8], known: Phrases, id: Int) -> Bool {
  known.get(id) is some(phrase) and text.contains(phrase.words)
}

// Returns none if there's nothing to warn of.
pub fn warning_sentence(
  wording: PhraseTable,
  hazards: ByElement<Hazards>,
  start: HourOfDay?,
) -> Text? {
  claim (result is none) == every element: Element { hazards.of(element).ids().is_empty() }
  claim if result is some(text) {
    every element in Element.all, id in hazards.of(element).ids() {
      names(text, wording.phrases.of(element), id)
    }
  }

  links = wording.links
  var texts = List<Text>()
  for element in Element.all {
    texts.append(word_hazards(links, wording.phrases.of(element), hazards.of(element), start))
  }

  if texts.is_empty() { return none }
  list = texts.join("; ")
  "{capitalized(links.warning)} {list}."
}

fn word_hazards(links: Links, known: Phrases, hazards: Hazards, start: HourOfDay?) -> List<Text> {
  claim result.size == hazards.ids().size
  claim every at, id in hazards.ids() { names(result[at], known, id) }

  match hazards {
    :located(warnings) => warnings.map(warning => word_warning(links, known, warning, start))
    :unlocated(ids) => ids.map(id => "{known[id].words}, {links.extent_unknown}")
  }
}

// Whether the clause would only say what the warning does. Their exact hours may differ.
fn repeats(known: Phrases, clause: Clause, warning: Warning) -> Bool {
  clause.mention == warning.extent.mention
    and clause.timing() == warning.extent.timing()
    and change_words(known, clause) is none
}

fn change_words(known: Phrases, clause: Clause) -> Words? {
  if clause.is_change { known[clause.mention.phrase].change } else { none }
}

fn word_warning(links: Links, known: Phrases, warning: Warning, start: HourOfDay?) -> Text {
  claim names(result, known, warning.extent.mention.phrase)

  Warning { extent, peak } = warning
  Mention { phrase, place } = extent.mention
  text = qualified(links, known[phrase].words, place, word_when(links, extent, start))
  worst = peak else return text
  "{text}, {qualified(links, links.widespread, :widespread, word_when(links, worst, start))}"
}

fn word_when(links: Links, clause: Clause, start: HourOfDay?) -> Text? {
  hour = start else return word_timing(links, clause.timing())
  clock.word_times(links, hour, clause.hours)
}

fn word_outline(links: Links, known: Phrases, clauses: [Clause]) -> Text {
  var texts = List<Text>()
  has_sequel = clauses.any(clause => clause.timing() is :later)
  for clause in clauses {
    words = change_words(known, clause) else known[clause.mention.phrase].words

    // A long opening spell needs no "at first", if a "later" says what becomes of it. Without one,
    // it would seem to last to the end.
    is_understood = clause.timing() is :at_first
      and has_sequel
      and clause.hours.count(is_meant => is_meant) * 2 >= clause.hours.size
    timing: Timing = if is_understood { :throughout } else { clause.timing() }
    texts.push(qualified(links, words, clause.mention.place, word_timing(links, timing)))
  }

  texts.join(", ")
}

// Adds where and when to a phrase.
fn qualified(links: Links, words: Str, place: Place, when: Text?) -> Text {
  claim appears_at(result, words, 0)

  place_words = match place {
    :widespread => ""
    :north => " {links.north}"
    :south => " {links.south}"
    :east => " {links.east}"
    :west => " {links.west}"
    :scattered => " {links.scattered}"
  }

  timing_words = if when is some(text) { " {text}" } else { "" }
  "{words}{place_words}{timing_words}"
}

fn word_timing(links: Links, timing: Timing) -> Text? {
  match timing {
    :throughout => none
    :at_first => links.at_first
    :later => links.later
    :for_a_time => links.for_a_time
    :at_times => links.at_times
  }
}

pub fn sentence(text: Str) -> Text { "{capitalized(text)}." }

fn capitalized(text: Str) -> Text {
  first = text.chars.first() else panic("a phrase isn't blank")
  "{unicode.title_char(first)}{text[first.utf8_size()..]}"
}
