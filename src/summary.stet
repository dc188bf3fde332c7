// Summarizes one element in one district at one hour.
import ./district { Reading }
import ./elements { Value }
import ./phrases { Coverage, Percent, Phrase, PhraseId, Phrases }

// Where in a district a phrase applies, from the widest place to the vaguest.
pub type Place = widespread | north | south | east | west | scattered

const halves: [Place; 4] = [:north, :south, :east, :west]

pub data Mention { phrase: PhraseId, place: Place }

pub data Summary {
  headline: Mention?,      // what best describes the district, if any phrase covers enough of it
  hazards: List<Mention>,  // each hazardous phrase that fits even one cell
}

pub fn Summary.hazard_place(self, phrase: PhraseId) -> Place? {
  @hazards.first_where(hazard => hazard.phrase == phrase)?.place
}

pub fn summarize(coverage: Coverage, phrases: Phrases, readings: [Reading]) -> Summary {
  area = tally(readings, elements.min_value, elements.max_value)
  tallies = phrases.map(phrase => tally(readings, phrase.at_least, phrase.at_most))
  var hazards = List<Mention>()
  for at, phrase in phrases {
    if phrase.hazardous and tallies[at].whole > 0 {
      place = hazard_place(coverage, tallies[at], area)
      hazards.push(Mention { phrase: u8(at), place })
    }
  }

  Summary { headline: headline(coverage, tallies, area), hazards }
}

// The first phrase that's widespread, or else the first that's scattered.
fn headline(coverage: Coverage, tallies: [Tally], area: Tally) -> Mention? {
  if tallies.find_where(it => reaches(it.whole, area.whole, coverage.widespread)) is some(at) {
    return Mention { phrase: u8(at), place: :widespread }
  }

  at = try tallies.find_where(it => reaches(it.whole, area.whole, coverage.scattered))
  Mention { phrase: u8(at), place: headline_place(coverage, tallies[at], area) }
}

// To name a half is to say that the opposite one is spared, so that has to be true too.
fn headline_place(coverage: Coverage, cells: Tally, area: Tally) -> Place {
  for half in halves {
    if reaches(cells.within(half), area.within(half), coverage.widespread)
        and not reaches(cells.opposite(half), area.opposite(half), coverage.scattered) {
      return half
    }
  }

  :scattered
}

// A half is only named if it holds all of the hazard, so that nobody elsewhere feels safe.
fn hazard_place(coverage: Coverage, cells: Tally, area: Tally) -> Place {
  if reaches(cells.whole, area.whole, coverage.widespread) { return :widespread }
  for half in halves {
    if cells.within(half) == cells.whole { return half }
  }

  :scattered
}

fn reaches(count: Size, total: Size, share: Percent) -> Bool {
  count > 0 and count * 100 >= total * share
}

// A count of cells in a district, and in each of its halves.
data Tally { whole: Size = 0, north: Size = 0, south: Size = 0, east: Size = 0, west: Size = 0 }

fn tally(readings: [Reading], low: Value, high: Value) -> Tally {
  var cells = Tally {}
  for reading in readings {
    if low <= reading.value <= high {
      cells.whole += 1
      if reading.north_to_south is :before { cells.north += 1 }
      if reading.north_to_south is :after { cells.south += 1 }
      if reading.west_to_east is :before { cells.west += 1 }
      if reading.west_to_east is :after { cells.east += 1 }
    }
  }

  cells
}

fn Tally.within(self, place: Place) -> Size {
  match place {
    :north => @north
    :south => @south
    :east => @east
    :west => @west
    :widespread | :scattered => @whole
  }
}

fn Tally.opposite(self, place: Place) -> Size {
  match place {
    :north => @south
    :south => @north
    :east => @west
    :west => @east
    :widespread | :scattered => 0
  }
}
