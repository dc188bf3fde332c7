// Each character of the picture is an hour, and "#" is one that's meant.
fn times_of(start: HourOfDay, picture: Str, links: Links = Links {}) -> Text? {
  word_times(links, start, picture.bytes.map(it => it == '#'))
}

test "a run is timed from the start of its first hour to the end of its last" {
  expect times_of(6, "....##..") == "from 10:00 to 12:00"
  expect times_of(6, ".#.") == "from 07:00 to 08:00"
}

test "an end that a run shares with its period has no time" {
  expect times_of(6, "##..") == "until 08:00"
  expect times_of(6, "...#") == "from 09:00"
  expect times_of(6, each("#", "####")) is none
}

test "every run is given, in order" {
  expect times_of(6, "#.##.#") == "until 07:00 and from 08:00 to 10:00 and from 11:00"
}

test "midnight is 00:00, at either end of a run" {
  expect times_of(22, ".#.#.") == "from 23:00 to 00:00 and from 01:00 to 02:00"
  expect times_of(23, ".#") == "from 00:00"
  expect times_of(0, "#".repeat(23) + ".") == "until 23:00"
}

test "the table can replace the words around a time" {
  links = Links { time_from: "de", time_to: "à", time_until: "avant", time_and: "et" }
  expect times_of(6, "#.#.#", links) == "avant 07:00 et de 08:00 à 09:00 et de 10:00"
}
