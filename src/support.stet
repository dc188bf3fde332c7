// What it means for the grid to support a phrase. The claims use these terms, and the code that
// chooses phrases doesn't, so that one slip can't change both.
import ./clock { HourOfDay }
import ./phrases { Coverage, Phrase, PhraseId, PhraseTable, Phrases }
import ./outline { Clause, Hazards, Warning, warns_of }
import ./paragraph { Paragraph, Topic }
import ./summary { Mention, Place, Summary, Survey }
import ./district { Cell, District, Reading, cells_in }
import ./elements { ByElement, Element, Value, by_element }
import ./figures { Extremes, Figures }
import ./grid { Grid }
import ./shape { Span }

pub spec fn fits(phrase: Phrase, reading: Reading) -> Bool {
  phrase.at_least <= reading.value <= phrase.at_most
}

pub spec fn is_in(place: Place, reading: Reading) -> Bool {
  match place {
    :north => reading.north_to_south is :before
    :south => reading.north_to_south is :after
    :west => reading.west_to_east is :before
    :east => reading.west_to_east is :after
    :widespread | :scattered => true
  }
}

// The phrase fits at least one cell of the place, and at least `percent` of them.
pub spec fn covers(phrase: Phrase, place: Place, percent: Int, readings: [Reading]) -> Bool {
  fitting = readings.count(reading => is_in(place, reading) and fits(phrase, reading))
  fitting > 0 and fitting * 100 >= readings.count(reading => is_in(place, reading)) * percent
}

// The phrase may be said of the place, at the hour of these readings.
pub spec fn supports(
  coverage: Coverage,
  phrase: Phrase,
  place: Place,
  readings: [Reading],
) -> Bool {
  covers(phrase, :scattered, coverage.scattered, readings) and match place {
    :scattered => true
    :widespread => covers(phrase, :widespread, coverage.widespread, readings)
    :north => favors(coverage, phrase, :north, :south, readings)
    :south => favors(coverage, phrase, :south, :north, readings)
    :east => favors(coverage, phrase, :east, :west, readings)
    :west => favors(coverage, phrase, :west, :east, readings)
  }
}

pub spec fn favors(
  coverage: Coverage,
  phrase: Phrase,
  half: Place,
  opposite: Place,
  readings: [Reading],
) -> Bool {
  covers(phrase, half, coverage.widespread, readings)
    and not covers(phrase, opposite, coverage.scattered, readings)
}

pub spec fn is_hazard(phrase: Phrase, readings: [Reading]) -> Bool {
  phrase.hazardous and any reading in readings { fits(phrase, reading) }
}

pub spec fn is_hazard_among(phrase: Phrase, values: [Value?]) -> Bool {
  phrase.hazardous and any it in values {
    it is some(value) and phrase.at_least <= value <= phrase.at_most
  }
}

// A warning of the phrase may name the place, at the hour of these readings.
pub spec fn supports_warning(
  coverage: Coverage,
  phrase: Phrase,
  place: Place,
  readings: [Reading],
) -> Bool {
  is_hazard(phrase, readings)
    and if place is :widespread {
      covers(phrase, :widespread, coverage.widespread, readings)
    } else {
      every reading in readings {
        if fits(phrase, reading) { is_in(place, reading) }
      }
    }
}

// The mention is of the first phrase that may be said at all, or there's no such phrase.
pub spec fn is_first_scattered(
  mention: Mention?,
  coverage: Coverage,
  known: Phrases,
  readings: [Reading],
) -> Bool {
  (if mention is some(it) {
    it.phrase < known.size and supports(coverage, known[it.phrase], it.place, readings)
  })
    and every at, phrase in known {
      if covers(phrase, :scattered, coverage.scattered, readings) {
        mention is some(it) and it.phrase <= at
      }
    }
}

// The summary is true of the readings, and leaves out no hazard.
pub spec fn describes(
  summary: Summary,
  coverage: Coverage,
  known: Phrases,
  readings: [Reading],
) -> Bool {
  (if summary.headline is some(it) {
    it.phrase < known.size and supports(coverage, known[it.phrase], it.place, readings)
  } else {
    every phrase in known { not covers(phrase, :scattered, coverage.scattered, readings) }
  })
    and is_first_scattered(summary.most_notable, coverage, known, readings)
    and (every it in summary.hazards {
      it.phrase < known.size and supports_warning(coverage, known[it.phrase], it.place, readings)
    })
    and every at, phrase in known {
      if is_hazard(phrase, readings) {
        any it in summary.hazards { it.phrase == at }
      }
    }
}

// ## Through the hours of a call

// One element in a district, with a list of readings for each of a call's hours.
pub spec data Weather { coverage: Coverage, known: Phrases, hourly: List<List<Reading>> }

// All that's said is supported, and nothing is left out that has to be said.
pub spec fn Weather.bears_out(self, topic: Topic) -> Bool {
  (every clause in topic.clauses { @supports_clause(clause) and @supports_change(clause) })
    and (every warning in topic.warnings { @supports_both_parts(warning) })
    and @is_warned_of(topic.warnings)
    and @is_worded_at(0, topic.clauses)
    and @is_worded_at(@hourly.size - 1, topic.clauses)
    and @words_most_notable(topic.warnings, topic.clauses, topic.aside)
    and if topic.aside is some(clause) { @supports_aside(clause) }
}

// Beyond that, it announces no change that had already happened.
pub spec fn Weather.is_told_by(self, topic: Topic) -> Bool {
  @bears_out(topic) and every clause in topic.clauses { not @announces_old_news(clause) }
}

pub spec fn Weather.supports_clause(self, clause: Clause) -> Bool {
  clause.hours.size == @hourly.size
    and @known.get(clause.mention.phrase) is some(phrase)
    and every at, readings in @hourly {
      if clause.hours[at] { supports(@coverage, phrase, clause.mention.place, readings) }
    }
}

// A change needs another phrase that could be said in the hour before.
pub spec fn Weather.supports_change(self, clause: Clause) -> Bool {
  if not clause.is_change { return true }
  clause.hours.find(true) is some(first)
    and @hourly.get(first - 1) is some(readings)
    and any other, phrase in @known {
      other != clause.mention.phrase and covers(phrase, :scattered, @coverage.scattered, readings)
    }
}

// The clause gets change words, though its phrase covered its place in the hour before.
pub spec fn Weather.announces_old_news(self, clause: Clause) -> Bool {
  clause.is_change
    and @known.get(clause.mention.phrase) is some(phrase)
    and phrase.change is not none
    and clause.hours.find(true) is some(first)
    and @hourly.get(first - 1) is some(readings)
    and match clause.mention.place {
      :scattered => covers(phrase, :scattered, @coverage.scattered, readings)
      place => covers(phrase, place, @coverage.widespread, readings)
    }
}

pub spec fn Weather.supports_both_parts(self, warning: Warning) -> Bool {
  @supports_alert(warning.extent)
    and @has_exact_hours(warning.extent)
    and if warning.peak is some(peak) {
      @supports_alert(peak)
        and peak.mention.phrase == warning.extent.mention.phrase
        and peak.mention.place is :widespread
    }
}

pub spec fn Weather.supports_alert(self, clause: Clause) -> Bool {
  clause.hours.size == @hourly.size
    and @known.get(clause.mention.phrase) is some(phrase)
    and every at, readings in @hourly {
      if clause.hours[at] {
        supports_warning(@coverage, phrase, clause.mention.place, readings)
      }
    }
}

// The clause speaks of an hour if and only if its phrase fits a cell then.
pub spec fn Weather.has_exact_hours(self, clause: Clause) -> Bool {
  @known.get(clause.mention.phrase) is some(phrase) and every at, readings in @hourly {
    clause.hours.get(at) == any reading in readings { fits(phrase, reading) }
  }
}

pub spec fn Weather.is_warned_of(self, warnings: [Warning]) -> Bool {
  every at, readings in @hourly {
    every id, phrase in @known {
      if is_hazard(phrase, readings) {
        any warning in warnings { warns_of(warning, id, at) }
      }
    }
  }
}

// If any phrase may be said of the hour, a clause speaks of it.
pub spec fn Weather.is_worded_at(self, at: Int, clauses: [Clause]) -> Bool {
  readings = @hourly.get(at) else return true
  (every phrase in @known {
    not covers(phrase, :scattered, @coverage.scattered, readings)
  }) or any clause in clauses { clause.hours.get(at) == true }
}

// The phrase fits `scattered` percent of the district in one of the hours.
pub spec fn Weather.reaches_scattered(self, id: Int) -> Bool {
  @known.get(id) is some(phrase)
    and any readings in @hourly { covers(phrase, :scattered, @coverage.scattered, readings) }
}

pub spec fn Weather.is_most_notable(self, id: Int) -> Bool {
  @reaches_scattered(id) and every earlier in 0..id { not @reaches_scattered(earlier) }
}

// Milder weather never hides the most notable.
pub spec fn Weather.words_most_notable(
  self,
  warnings: [Warning],
  clauses: [Clause],
  aside: Clause?,
) -> Bool {
  every id in 0..@known.size {
    if @is_most_notable(id) {
      (any warning in warnings { warning.extent.mention.phrase == id })
        or (any clause in clauses { clause.mention.phrase == id })
        or aside?.mention.phrase == id
    }
  }
}

// It has no change words, and speaks of just the hours in which its phrase reaches `scattered`.
pub spec fn Weather.supports_aside(self, clause: Clause) -> Bool {
  @supports_clause(clause)
    and not clause.is_change
    and @known.get(clause.mention.phrase) is some(phrase)
    and every at, readings in @hourly {
      clause.hours.get(at) == covers(phrase, :scattered, @coverage.scattered, readings)
    }
}

pub spec fn Weather.is_summed_up_by(self, summaries: [Summary]) -> Bool {
  summaries.size == @hourly.size
    and every at, summary in summaries { describes(summary, @coverage, @known, @hourly[at]) }
}

// ## In the grid

// A district through some hours, in one version of the grid.
pub spec data Subject { grid: Grid, district: District, hours: Span }

pub spec fn Subject.has_gap(self) -> Bool {
  any element in Element.all, hour in @hours.first..=@hours.last, cell in cells_in(@district.runs) {
    @grid.value(element, hour, cell) is none
  }
}

pub spec fn Subject.values(self, element: Element, hour: Int) -> List<Value?> {
  cells_in(@district.runs).map(cell => @grid.value(element, hour, cell))
}

pub spec fn Subject.lacks(self, element: Element) -> Bool {
  any hour in @hours.first..=@hours.last { @values(element, hour).has(none) }
}

pub spec fn Subject.has_hazard(self, known: Phrases, id: Int, element: Element, hour: Int) -> Bool {
  0 <= id < known.size and is_hazard_among(known[id], @values(element, hour))
}

// This is only used where the element has all its values.
pub spec fn Subject.readings(self, element: Element, hour: Int) -> List<Reading> {
  cells_in(@district.runs)
    .map(cell => @district.reading(cell, @grid.value(element, hour, cell) else 0))
}

pub spec fn Subject.weather(self, wording: PhraseTable, element: Element) -> Weather {
  Weather {
    coverage: wording.coverage,
    known: wording.phrases.of(element),
    hourly: range_list(0, @hours.size()).map(at => @readings(element, @hours.first + at)),
  }
}

// Both are among the values, and none goes beyond them.
pub spec fn are_extremes(extremes: Extremes, values: [Value?]) -> Bool {
  values.has(extremes.lowest) and values.has(extremes.highest) and lie_within(extremes, values)
}

pub spec fn lie_within(extremes: Extremes, values: [Value?]) -> Bool {
  every it in values {
    if it is some(value) { extremes.lowest <= value <= extremes.highest }
  }
}

pub spec fn Subject.has_figures(self, figures: Figures) -> Bool {
  every element: Element { @has_extremes(figures.of(element), element) }
}

// Each is a value in the cells and hours, and no value there goes beyond it.
pub spec fn Subject.has_extremes(self, extremes: Extremes, element: Element) -> Bool {
  (any hour in @hours.first..=@hours.last { @values(element, hour).has(extremes.lowest) })
    and (any hour in @hours.first..=@hours.last { @values(element, hour).has(extremes.highest) })
    and every hour in @hours.first..=@hours.last { lie_within(extremes, @values(element, hour)) }
}

// The survey is partial just if a cell has no value. Either way, it has just the cells' hazards.
pub spec fn Subject.is_surveyed_by(
  self,
  survey: Survey,
  wording: PhraseTable,
  element: Element,
  hour: Int,
) -> Bool {
  known = wording.phrases.of(element)
  (survey is :partial(_)) == @values(element, hour).has(none)
    and (every id: PhraseId {
      survey.has_hazard(id) == @has_hazard(known, id, element, hour)
    })
    and if survey is :whole(summary) {
      describes(summary, wording.coverage, known, @readings(element, hour))
    }
}

// No hazard is left out or made up. They have places and times just if no value is missing.
pub spec fn Subject.bears_out(
  self,
  hazards: Hazards,
  wording: PhraseTable,
  element: Element,
) -> Bool {
  weather = @weather(wording, element)
  (every id: PhraseId {
    hazards.ids().has(id)
      == any hour in @hours.first..=@hours.last { @has_hazard(weather.known, id, element, hour) }
  })
    and (hazards is :unlocated(_)) == @lacks(element)
    and if hazards is :located(warnings) {
      (every warning in warnings { weather.supports_both_parts(warning) })
        and weather.is_warned_of(warnings)
    }
}

// The text is just the warning sentence for hazards that the cells bear out.
pub spec fn Subject.supports_warning_text(
  self,
  wording: PhraseTable,
  text: Text?,
  start: HourOfDay?,
) -> Bool {
  any hazards: ByElement<Hazards> {
    paragraph.warning_sentence(wording, hazards, start) returns _
      and text == paragraph.warning_sentence(wording, hazards, start)
      and every element: Element { @bears_out(hazards.of(element), wording, element) }
  }
}

// The text is the wording of clauses and warnings that the cells bear out, and announces no change
// that had already happened.
pub spec fn Subject.supports_text(
  self,
  wording: PhraseTable,
  text: Paragraph,
  start: HourOfDay?,
) -> Bool {
  any topics: ByElement<Topic> {
    paragraph.word(wording, topics, start) returns _
      and text == paragraph.word(wording, topics, start)
      and every element: Element { @weather(wording, element).is_told_by(topics.of(element)) }
  }
}

// The harm that must never happen is a hazardous cell that the text is silent about. This is said
// of the cells and the text alone, without the terms above.
pub spec fn Subject.has_hazards_named(self, wording: PhraseTable, text: Text) -> Bool {
  every element in Element.all, hour in @hours.first..=@hours.last, phrase in wording.phrases.of(
    element
  ) {
    every cell: Cell {
      if phrase.hazardous
          and @district.has(cell.row, cell.column)
          and @grid.value(element, hour, cell) is some(value)
          and phrase.at_least <= value <= phrase.at_most {
        text.contains(phrase.words)
      }
    }
  }
}

pub proof fn hazards_are_named(
  subject: Subject,
  wording: PhraseTable,
  topics: ByElement<Topic>,
  text: Text,
) {
  require paragraph.names_warnings(text, wording, topics)
  require every element: Element {
    subject.weather(wording, element).bears_out(topics.of(element))
  }

  claim subject.has_hazards_named(wording, text)

  prove every element in Element.all, hour in subject.hours.first..=subject.hours.last, id in 0..wording.phrases.of(
    element
  ).size {
    if is_hazard(wording.phrases.of(element)[id], subject.readings(element, hour)) {
      text.contains(wording.phrases.of(element)[id].words)
    }
  } by {
    weather = subject.weather(wording, element)
    at = hour - subject.hours.first
    prove weather.is_warned_of(topics.of(element).warnings)
    prove weather.hourly[at] == subject.readings(element, hour)
  }

  prove every element in Element.all, hour in subject.hours.first..=subject.hours.last, cell: Cell {
    if subject.district.has(cell.row, cell.column)
        and subject.grid.value(element, hour, cell) is some(value) {
      any reading in subject.readings(element, hour) { reading.value == value }
    }
  } by {
    prove cells_in(subject.district.runs).has(cell)
  }
}

pub proof fn warning_is_true(
  subject: Subject,
  wording: PhraseTable,
  hours: [ByElement<Survey>],
  warning: Text?,
  start: HourOfDay?,
) {
  require hours.size == subject.hours.size()
  require every at in 0..hours.size, element: Element {
    subject.is_surveyed_by(hours[at].of(element), wording, element, subject.hours.first + at)
  }

  require paragraph.warn(wording, hours, start) returns _
  require warning == paragraph.warn(wording, hours, start)

  claim subject.supports_warning_text(wording, warning, start)
  claim subject.has_hazards_named(wording, warning else "")

  hazards = by_element(element => outline.hazards(hours.map(hour => hour.of(element))))
  prove warning == paragraph.warning_sentence(wording, hazards, start)
  prove every element: Element { subject.bears_out(hazards.of(element), wording, element) } by {
    hazards_are_true(subject, wording, element, hours.map(hour => hour.of(element)))
  }

  listed_hazards_are_named(subject, wording, hazards, warning else "")
}

proof fn listed_hazards_are_named(
  subject: Subject,
  wording: PhraseTable,
  hazards: ByElement<Hazards>,
  text: Text,
) {
  require every element: Element { subject.bears_out(hazards.of(element), wording, element) }
  require every element in Element.all, id in hazards.of(element).ids() {
    paragraph.names(text, wording.phrases.of(element), id)
  }

  claim subject.has_hazards_named(wording, text)

  prove every element in Element.all, hour in subject.hours.first..=subject.hours.last, cell: Cell {
    if subject.district.has(cell.row, cell.column) {
      subject.values(element, hour).has(subject.grid.value(element, hour, cell))
    }
  } by {
    prove cells_in(subject.district.runs).has(cell)
  }

  prove every element in Element.all, hour in subject.hours.first..=subject.hours.last, id: PhraseId {
    if subject.has_hazard(wording.phrases.of(element), id, element, hour) {
      text.contains(wording.phrases.of(element)[id].words)
    }
  }
}

proof fn hazards_are_true(
  subject: Subject,
  wording: PhraseTable,
  element: Element,
  surveys: [Survey],
) {
  require surveys.size == subject.hours.size()
  require every at, survey in surveys {
    subject.is_surveyed_by(survey, wording, element, subject.hours.first + at)
  }

  claim subject.bears_out(outline.hazards(surveys), wording, element)

  prove every hour in subject.hours.first..=subject.hours.last {
    subject.is_surveyed_by(surveys[hour - subject.hours.first], wording, element, hour)
  }

  prove subject.lacks(element) == any survey in surveys { survey is :partial(_) }

  if not subject.lacks(element) {
    summaries = surveys.filter_map(survey => survey.summary())
    prove summaries.size == surveys.size
      and every at, summary in summaries { surveys[at] == :whole(summary) }
    prove subject.weather(wording, element).is_summed_up_by(summaries)
    warnings_are_true(subject.weather(wording, element), summaries, outline.warnings(summaries))
  }
}

proof fn warnings_are_true(weather: Weather, summaries: [Summary], warnings: [Warning]) {
  require weather.is_summed_up_by(summaries)
  require every warning in warnings { outline.is_founded(warning, summaries) }

  claim every warning in warnings { weather.supports_both_parts(warning) }
}

pub proof fn gap_is_a_lack(subject: Subject) {
  claim subject.has_gap() == any element: Element { subject.lacks(element) }
}

// ## In two versions of the grid

// They're the same cells and hours, with the same values.
pub spec fn Subject.is_like(self, other: Subject) -> Bool {
  identical(@district, other.district)
    and @hours == other.hours
    and every element in Element.all, hour in @hours.first..=@hours.last {
      @values(element, hour) == other.values(element, hour)
    }
}

pub proof fn weather_carries_over(one: Subject, other: Subject, wording: PhraseTable) {
  require one.is_like(other)

  claim one.has_gap() == other.has_gap()
  claim every element: Element {
    identical(one.weather(wording, element), other.weather(wording, element))
  }

  cells_carry_over(one, other)
  prove every element in Element.all, hour in one.hours.first..=one.hours.last {
    one.readings(element, hour) == other.readings(element, hour)
  }
}

proof fn cells_carry_over(one: Subject, other: Subject) {
  require one.is_like(other)

  claim every element in Element.all, hour in one.hours.first..=one.hours.last, cell in cells_in(
    one.district.runs
  ) {
    one.grid.value(element, hour, cell) == other.grid.value(element, hour, cell)
  } by {
    prove one.values(element, hour) == other.values(element, hour)
  }
}

pub proof fn figures_carry_over(one: Subject, other: Subject, figures: Figures) {
  require one.is_like(other) and one.has_figures(figures)

  claim other.has_figures(figures)
}

pub proof fn naming_carries_over(one: Subject, other: Subject, wording: PhraseTable, text: Text) {
  require one.is_like(other) and one.has_hazards_named(wording, text)

  claim other.has_hazards_named(wording, text)

  cells_carry_over(one, other)
}

pub proof fn hazards_carry_over(
  one: Subject,
  other: Subject,
  wording: PhraseTable,
  hazards: Hazards,
  element: Element,
) {
  require one.is_like(other) and one.bears_out(hazards, wording, element)

  claim other.bears_out(hazards, wording, element)

  weather_carries_over(one, other, wording)
  prove every hour in one.hours.first..=one.hours.last {
    identical(one.values(element, hour), other.values(element, hour))
  }

  known = wording.phrases.of(element)
  prove every hour in one.hours.first..=one.hours.last, id: PhraseId {
    one.has_hazard(known, id, element, hour) == other.has_hazard(known, id, element, hour)
  }
}

pub proof fn text_carries_over(
  one: Subject,
  other: Subject,
  wording: PhraseTable,
  text: Paragraph,
  start: HourOfDay?,
) {
  require one.is_like(other) and one.supports_text(wording, text, start)

  claim other.supports_text(wording, text, start)

  weather_carries_over(one, other, wording)
}

pub proof fn warning_carries_over(
  one: Subject,
  other: Subject,
  wording: PhraseTable,
  text: Text?,
  start: HourOfDay?,
) {
  require one.is_like(other) and one.supports_warning_text(wording, text, start)

  claim other.supports_warning_text(wording, text, start)

  prove every hazards: Hazards, element: Element {
    if one.bears_out(hazards, wording, element) { other.bears_out(hazards, wording, element) }
  } by {
    hazards_carry_over(one, other, wording, hazards, element)
  }
}
