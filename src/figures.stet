// The high, the low, the top wind and the top chance of rain, which end a bulletin's period.
import ./elements { ByElement, Value, by_element }
import ./grid { Values }
import ./paragraph { sentence }
import ./phrases { Links }

pub data Extremes { lowest: Value, highest: Value }

pub type Figures = ByElement<Extremes>

// One hour's figures. Returns none if a cell has no value.
pub fn of_hour(values: Values) -> Figures? {
  ByElement {
    rain: try extremes(values.rain),
    wind: try extremes(values.wind),
    temperature: try extremes(values.temperature),
  }
}

fn extremes(values: [Value?]) -> Extremes? {
  first = try (try values.first())
  var lowest = first, highest = first
  for cell in values {
    value = try cell
    lowest = min(lowest, value)
    highest = max(highest, value)
  }

  Extremes { lowest, highest }
}

// The figures of several hours together. Returns none if one of the hours has none.
pub fn of_period(hours: [Figures?]) -> Figures? {
  var whole = try (try hours.first())
  for hour in hours {
    figures = try hour
    whole = by_element(element => whole.of(element).joined(figures.of(element)))
  }

  whole
}

fn Extremes.joined(self, other: Extremes) -> Extremes {
  Extremes { lowest: min(@lowest, other.lowest), highest: max(@highest, other.highest) }
}

pub fn word(links: Links, figures: Figures) -> Text {
  ByElement { rain, wind, temperature } = figures
  degrees = links.temperature_unit else ""
  high = "{links.high} {temperature.highest}{degrees}"
  low = "{links.low} {temperature.lowest}{degrees}"
  top_wind = "{links.top_wind} {wind.highest}{links.wind_unit else ""}"
  text = "{sentence("{high}, {low}")} {sentence(top_wind)}"
  if rain.highest == 0 { return text }
  "{text} {sentence("{links.rain_chance} {rain.highest}%")}"
}
