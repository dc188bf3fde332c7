fn text_of(hours: [Values], links: Links = Links {}) -> Text? {
  sentences(links, try of_period(hours.map(of_hour))).join(" ")
}

const morning: Values = ByElement { rain: [0, 50], wind: [25, 5], temperature: [12, 11] }
const noon: Values = ByElement { rain: [10, 0], wind: [0, 20], temperature: [19, 15] }

test "the figures are the extremes over all the cells and hours" {
  expect text_of(each([morning, noon], [noon, morning]))
    == "High 19, low 11. Wind up to 25. Chance of rain up to 50%."
}

test "only rain is left out when it's 0" {
  expect text_of([by_element(_ => [0])]) == "High 0, low 0. Wind up to 0."
  expect text_of([by_element(_ => [1])]) == "High 1, low 1. Wind up to 1. Chance of rain up to 1%."
}

test "a high can be below zero" {
  expect text_of([ByElement { rain: [0, 0], wind: [500, 0], temperature: [-200, -3] }])
    == "High -3, low -200. Wind up to 500."
}

test "there are no figures if any value is missing" {
  var holed = noon
  holed.of(each(:rain, :wind, :temperature))[each(0, 1)] = none
  expect text_of(each([morning, holed], [holed, morning])) is none
}

test "the table can replace the words, and add units" {
  links = Links {
    high: "élevée",
    low: "basse",
    top_wind: "vent",
    rain_chance: "pluie",
    temperature_unit: "°C",
    wind_unit: " km/h",
  }

  expect text_of([morning], links) == "Élevée 12°C, basse 11°C. Vent 25 km/h. Pluie 50%."
}
