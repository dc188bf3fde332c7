// What it means for the grid to support a phrase. The claims use these terms, and the code that
// chooses phrases doesn't, so that one slip can't change both.
import ./district { Reading }
import ./phrases { Coverage, Phrase }
import ./summary { Place }

pub spec fn fits(phrase: Phrase, reading: Reading) -> Bool {
  phrase.at_least <= reading.value <= phrase.at_most
}

pub spec fn is_in(place: Place, reading: Reading) -> Bool {
  match place {
    :north => reading.north_to_south is :before
    :south => reading.north_to_south is :after
    :west => reading.west_to_east is :before
    :east => reading.west_to_east is :after
    :widespread | :scattered => true
  }
}

// The phrase fits at least one cell of the place, and at least `percent` of them.
pub spec fn covers(phrase: Phrase, place: Place, percent: Int, readings: [Reading]) -> Bool {
  fitting = readings.count(reading => is_in(place, reading) and fits(phrase, reading))
  fitting > 0 and fitting * 100 >= readings.count(reading => is_in(place, reading)) * percent
}

// The phrase may be said of the place, at the hour of these readings.
pub spec fn supports(
  coverage: Coverage,
  phrase: Phrase,
  place: Place,
  readings: [Reading],
) -> Bool {
  covers(phrase, :scattered, coverage.scattered, readings) and match place {
    :scattered => true
    :widespread => covers(phrase, :widespread, coverage.widespread, readings)
    :north => favors(coverage, phrase, :north, :south, readings)
    :south => favors(coverage, phrase, :south, :north, readings)
    :east => favors(coverage, phrase, :east, :west, readings)
    :west => favors(coverage, phrase, :west, :east, readings)
  }
}

pub spec fn favors(
  coverage: Coverage,
  phrase: Phrase,
  half: Place,
  opposite: Place,
  readings: [Reading],
) -> Bool {
  covers(phrase, half, coverage.widespread, readings)
    and not covers(phrase, opposite, coverage.scattered, readings)
}

pub spec fn is_hazard(phrase: Phrase, readings: [Reading]) -> Bool {
  phrase.hazardous and any reading in readings { fits(phrase, reading) }
}

// A warning of the phrase may name the place, at the hour of these readings.
pub spec fn supports_warning(
  coverage: Coverage,
  phrase: Phrase,
  place: Place,
  readings: [Reading],
) -> Bool {
  is_hazard(phrase, readings)
    and if place is :widespread {
      covers(phrase, :widespread, coverage.widespread, readings)
    } else {
      every reading in readings {
        if fits(phrase, reading) { is_in(place, reading) }
      }
    }
}
