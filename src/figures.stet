// The high, the low, the top wind and the top chance of rain, which end a bulletin's period.
import ./elements { ByElement, Element, Value, by_element }
import ./grid { Values }
import ./paragraph { sentence }
import ./phrases { Links }
import ./support { are_extremes }

pub data Extremes { lowest: Value, highest: Value }

pub type Figures = ByElement<Extremes>

// One hour's figures. Returns none if a cell has no value.
pub fn of_hour(values: Values) -> Figures? {
  claim (result is none) == any element: Element {
    values.of(element).is_empty() or values.of(element).has(none)
  }

  claim if result is some(figures) {
    every element: Element { are_extremes(figures.of(element), values.of(element)) }
  }

  ByElement {
    rain: try extremes(values.rain),
    wind: try extremes(values.wind),
    temperature: try extremes(values.temperature),
  }
}

fn extremes(values: [Value?]) -> Extremes? {
  claim (result is none) == (values.is_empty() or values.has(none))
  claim if result is some(found) { are_extremes(found, values) }

  first = try (try values.first())
  var lowest = first, highest = first
  for cell in values {
    value = try cell
    lowest = min(lowest, value)
    highest = max(highest, value)
  }

  Extremes { lowest, highest }
}

// The figures of several hours together. Returns none if one of the hours has none.
pub fn of_period(hours: [Figures?]) -> Figures? {
  claim (result is none) == (hours.is_empty() or hours.has(none))
  claim if result is some(whole) {
    every element: Element { is_join_of(whole.of(element), hours, element) }
  }

  var whole = try (try hours.first())
  for hour in hours {
    figures = try hour
    whole = by_element(element => whole.of(element).joined(figures.of(element)))
  }

  whole
}

pub spec fn is_join_of(whole: Extremes, hours: [Figures?], element: Element) -> Bool {
  (any hour in hours { hour is some(it) and it.of(element).lowest == whole.lowest })
    and (any hour in hours { hour is some(it) and it.of(element).highest == whole.highest })
    and every hour in hours {
      hour is some(it)
        and whole.lowest <= it.of(element).lowest
        and it.of(element).highest <= whole.highest
    }
}

fn Extremes.joined(self, other: Extremes) -> Extremes {
  Extremes { lowest: min(@lowest, other.lowest), highest: max(@highest, other.highest) }
}

pub fn sentences(links: Links, figures: Figures) -> List<Text> {
  ByElement { rain, wind, temperature } = figures
  degrees = links.temperature_unit else ""
  high = "{links.high} {temperature.highest}{degrees}"
  low = "{links.low} {temperature.lowest}{degrees}"
  top_wind = "{links.top_wind} {wind.highest}{links.wind_unit else ""}"
  var texts: List<Text> = [sentence("{high}, {low}"), sentence(top_wind)]
  if rain.highest != 0 { texts.push(sentence("{links.rain_chance} {rain.highest}%")) }
  texts
}
