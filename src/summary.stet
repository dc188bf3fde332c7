// Summarizes one element in one district at one hour.
import ./district { District, Reading, cells_in }
import ./elements { Value, max_value, min_value }
import ./phrases { Coverage, Percent, Phrase, PhraseId, Phrases }
import ./support {
  covers, describes, fits, is_first_scattered, is_hazard, is_hazard_among, is_in, supports,
  supports_warning,
}

// Where in a district a phrase applies, from the widest place to the vaguest.
pub type Place = widespread | north | south | east | west | scattered

const halves: [Place; 4] = [:north, :south, :east, :west]

pub data Mention { phrase: PhraseId, place: Place }

pub data Summary {
  headline: Mention?,      // what best describes the district, if any phrase covers enough of it
  most_notable: Mention?,  // the first phrase that covers enough, though a milder may cover more
  hazards: List<Mention>,  // each hazardous phrase that fits even one cell
}

pub fn Summary.hazard_place(self, phrase: PhraseId) -> Place? {
  @hazards.first_where(hazard => hazard.phrase == phrase)?.place
}

// If a cell has no value, all that can be told is which hazardous phrases fit the others.
pub type Survey = whole(Summary) | partial(hazards: List<PhraseId>)

pub fn Survey.summary(self) -> Summary? {
  if self is :whole(summary) { summary } else { none }
}

pub fn Survey.has_hazard(self, phrase: PhraseId) -> Bool {
  match self {
    :whole(summary) => summary.hazards.any(hazard => hazard.phrase == phrase)
    :partial(hazards) => hazards.has(phrase)
  }
}

// `values` are in the order of the district's runs.
pub fn survey(
  coverage: Coverage,
  phrases: Phrases,
  district: District,
  values: [Value?],
) -> Survey {
  spec has_every_cell = values.size == cells_in(district.runs).size
  claim if has_every_cell { (result is :partial(_)) == values.has(none) }
  claim if has_every_cell {
    every id: PhraseId {
      result.has_hazard(id) == (id < phrases.size and is_hazard_among(phrases[id], values))
    }
  }

  claim if result is :whole(summary) {
    district.readings(values) is some(readings) and describes(summary, coverage, phrases, readings)
  }

  readings = district.readings(values) else return :partial(hazards_among(phrases, values))
  :whole(summarize(coverage, phrases, readings))
}

fn hazards_among(phrases: Phrases, values: [Value?]) -> List<PhraseId> {
  claim every id: PhraseId {
    result.has(id) == (id < phrases.size and is_hazard_among(phrases[id], values))
  }

  present = values.filter_map(value => value)
  var hazards = List<PhraseId>()
  for at, phrase in phrases {
    if phrase.hazardous and present.any(value => phrase.at_least <= value <= phrase.at_most) {
      hazards.push(u8(at))
    }
  }

  hazards
}

pub fn summarize(coverage: Coverage, phrases: Phrases, readings: [Reading]) -> Summary {
  claim if result.headline is some(it) {
    it.phrase < phrases.size and supports(coverage, phrases[it.phrase], it.place, readings)
  }

  claim if result.headline is none {
    every phrase in phrases { not covers(phrase, :scattered, coverage.scattered, readings) }
  }

  claim is_first_scattered(result.most_notable, coverage, phrases, readings)
  claim every it in result.hazards {
    it.phrase < phrases.size and supports_warning(coverage, phrases[it.phrase], it.place, readings)
  }

  claim every at, phrase in phrases {
    if is_hazard(phrase, readings) {
      any it in result.hazards { it.phrase == at }
    }
  }

  area = tally(readings, min_value, max_value)
  findings = phrases.map(phrase => assess(coverage, phrase, readings, area))
  var hazards = List<Mention>()
  for at, finding in findings {
    if finding.hazard_place is some(place) { hazards.push(Mention { phrase: u8(at), place }) }
  }

  most_notable = first_mention(findings, place => place is not none)
  headline = first_mention(findings, place => place is :widespread) else most_notable
  Summary { headline, most_notable, hazards }
}

fn first_mention(findings: [Finding], is_wanted: fn(Place?) -> Bool) -> Mention? {
  at = try findings.find_where(it => is_wanted(it.place))
  Mention { phrase: u8(at), place: try findings[at].place }
}

// Where one phrase may be said to apply, and where to warn of it.
data Finding { place: Place?, hazard_place: Place? }

// `area` counts all the cells.
fn assess(coverage: Coverage, phrase: Phrase, readings: [Reading], area: Tally) -> Finding {
  proved require every place: Place { area.within(place) == readings.count(it => is_in(place, it)) }

  claim (result.place is not none) == covers(phrase, :scattered, coverage.scattered, readings)
  claim if result.place is some(place) { supports(coverage, phrase, place, readings) }
  claim (result.hazard_place is not none) == is_hazard(phrase, readings)
  claim if result.hazard_place is some(place) {
    supports_warning(coverage, phrase, place, readings)
  }

  cells = tally(readings, phrase.at_least, phrase.at_most)
  prove every place: Place {
    reaches(cells.within(place), area.within(place), coverage.widespread)
      == covers(phrase, place, coverage.widespread, readings)
  }

  prove every place: Place {
    reaches(cells.within(place), area.within(place), coverage.scattered)
      == covers(phrase, place, coverage.scattered, readings)
  }

  is_present = phrase.hazardous and cells.whole > 0
  Finding {
    place: headline_place(coverage, cells, area),
    hazard_place: if is_present { hazard_place(coverage, cells, area) } else { none },
  }
}

fn headline_place(coverage: Coverage, cells: Tally, area: Tally) -> Place? {
  if not reaches(cells.whole, area.whole, coverage.scattered) { return none }
  if reaches(cells.whole, area.whole, coverage.widespread) { return :widespread }

  // To name a half is to say that the opposite one is spared, so that has to be true too.
  for half in halves {
    if reaches(cells.within(half), area.within(half), coverage.widespread)
        and not reaches(cells.opposite(half), area.opposite(half), coverage.scattered) {
      return half
    }
  }

  :scattered
}

// Whether the phrase fits enough of the place to cover it, even if it isn't the one that's said.
pub fn is_covering(coverage: Coverage, phrase: Phrase, place: Place, readings: [Reading]) -> Bool {
  claim if place is :scattered {
    result == covers(phrase, place, coverage.scattered, readings)
  }

  claim if place is not :scattered {
    result == covers(phrase, place, coverage.widespread, readings)
  }

  cells = tally(readings, phrase.at_least, phrase.at_most)
  area = tally(readings, min_value, max_value)
  share = if place is :scattered { coverage.scattered } else { coverage.widespread }
  reaches(cells.within(place), area.within(place), share)
}

// A half is only named if it holds all of the hazard, so that nobody elsewhere feels safe.
fn hazard_place(coverage: Coverage, cells: Tally, area: Tally) -> Place {
  if reaches(cells.whole, area.whole, coverage.widespread) { return :widespread }
  for half in halves {
    if cells.within(half) == cells.whole { return half }
  }

  :scattered
}

fn reaches(count: Size, total: Size, share: Percent) -> Bool {
  count > 0 and count * 100 >= total * share
}

// A count of cells in a district, and in each of its halves.
data Tally { whole: Size = 0, north: Size = 0, south: Size = 0, east: Size = 0, west: Size = 0 }

fn tally(readings: [Reading], low: Value, high: Value) -> Tally {
  claim every place: Place {
    result.within(place) == readings.count(it => is_in(place, it) and low <= it.value <= high)
  }

  var cells = Tally {}
  for reading in readings {
    if low <= reading.value <= high {
      cells.whole += 1
      if reading.north_to_south is :before { cells.north += 1 }
      if reading.north_to_south is :after { cells.south += 1 }
      if reading.west_to_east is :before { cells.west += 1 }
      if reading.west_to_east is :after { cells.east += 1 }
    }
  }

  cells
}

fn Tally.within(self, place: Place) -> Size {
  match place {
    :north => @north
    :south => @south
    :east => @east
    :west => @west
    :widespread | :scattered => @whole
  }
}

fn Tally.opposite(self, place: Place) -> Size {
  match place {
    :north => @south
    :south => @north
    :east => @west
    :west => @east
    :widespread | :scattered => 0
  }
}
