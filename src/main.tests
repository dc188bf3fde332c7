// These tests run the real main on a simulated network and clock, so a wait takes no time and a
// race can be repeated.
import net
import tasks
import server/scenarios { checkpoint, run_command, send_sigterm, wait, write_bytes }
import ./helpers { setup_json, span_of }

fn with_server(scenario: fn()) { with_setup(setup_json, scenario) }

fn with_setup(contents: [u8], scenario: fn()) {
  scenarios.run(
    main,
    settings: ["--listen", "127.0.0.1:8090", "--setup", "setup.json"],
    files: [("setup.json", contents)],
    scenario,
  )
}

fn setup_with_links(links: Str) -> List<u8> {
  setup_json.replace(`"coverage"`, "\"links\": {links}, \"coverage\"")
}

// Sends text on the named connection, which stays open, and returns what arrives within a second.
fn send(connection: Str, text: Str) -> Text {
  write_bytes(connection, text, 1s).bytes().utf8_lossy()
}

// Sends a request for one district, and returns the one line that follows its acceptance.
fn answer_to(command: Str) -> Text {
  request = command.words().list()[1]
  reply = send("a", "{command}\n")
  expect reply.starts_with("accepted {request} 1\n") and reply.count("\n") == 2
  reply.lines()[1]
}

const fair_day = "edit rain 0-11 0-7 0-3 0; wind 0-11 0-7 0-3 5; temperature 0-11 0-7 0-3 15\n"

const fair_period = "Dry. Light winds. Mild. High 15, low 15. Wind up to 5."

// ## Commands and the grid
// A new command needs a test of its reply, as `districts` has here.

test "the districts are listed in the setup's order" with scenarios {
  with_server(() => {
    expect send("a", "districts\n") == "districts coast hills lake\n"
  })
}

test "workstations share the grid" with scenarios {
  with_server(() => {
    expect send("a", "edit temperature 0-5 1-2 0-1 -3\n") == "edited 1\n"
    expect send("b", "edit temperature 5 2-3 0-1 . 7 8 9\n") == "edited 2\n"
    expect send("a", "get temperature 5 0-3 0-1\n") == "values 2 . -3 -3 7 . -3 8 9\n"
    expect send("a", "get temperature 6 1 0\nget wind 5 1 0\n") == "values 2 .\nvalues 2 .\n"
  })
}

test "several patches make one edit" with scenarios {
  with_server(() => {
    expect send("a", "edit rain 0 0-1 0 10; wind 0 0 0 20; rain 0 1 0 30\n") == "edited 1\n"
    expect send("a", "get rain 0 0-1 0\nget wind 0 0 0\n") == "values 1 10 30\nvalues 1 20\n"
  })
}

test "each element takes the ends of its range" with scenarios {
  with_server(() => {
    for (element, ends) in [("rain", "0 100"), ("wind", "0 500"), ("temperature", "-200 400")] {
      _ = send("a", "edit {element} 0 0-1 0 {ends}\n")
      expect send("a", "get {element} 0 0-1 0\n").ends_with(" {ends}\n")
    }
  })
}

test "a line may end with a carriage return, and an empty line is unknown" with scenarios {
  with_server(() => {
    expect send("a", "districts\r\n") == "districts coast hills lake\n"
    expect send("a", "edit rain 0 0 0 .\r\n") == "edited 1\n"
    expect send("a", "get rain 0 0 0\r\n") == "values 1 .\n"
    expect send("a", "edit rain 0 0 0 7\r\n") == "edited 2\n"
    reply = write_bytes("a", "\n", 1s)
    expect reply.bytes() == "error unknown_command\n"
    expect reply.is_closed()
    expect send("b", "get rain 0 0 0\n") == "values 2 7\n"
  })
}

// ## Refusals
// For each way that a new command can be refused, add a row to the first test's list.

test "a refused command says why, and changes nothing" with scenarios {
  with_server(() => {
    for (line, reason) in [
      ("edit", "bad_syntax"),
      ("edit snow 0 0 0 1", "bad_syntax"),
      ("edit rain 0-12 0 0 1", "outside_grid"),
      ("edit rain 0 0-8 0 1", "outside_grid"),
      ("edit rain 0 0 0-4 1", "outside_grid"),
      ("edit rain 0 0 0 101", "bad_value"),
      ("edit wind 0 0 0 -1", "bad_value"),
      ("edit wind 0 0 0 501", "bad_value"),
      ("edit rain 0 0 0 -1", "bad_value"),
      ("edit temperature 0 0 0 -201", "bad_value"),
      ("edit temperature 0 0 0 401", "bad_value"),
      ("edit rain 1-0 0 0 1", "bad_syntax"),
      ("edit rain 0 0", "bad_syntax"),
      ("districts coast", "bad_syntax"),
      ("edit rain 0 0 0 1.5", "bad_value"),
      ("edit rain 0 0 0", "wrong_value_count"),
      ("edit rain 0 0-2 0 1 2", "wrong_value_count"),
      ("edit rain 0 0 0 1;", "bad_syntax"),
      ("edit rain 0 0 0 1; rain 0 8 0 1", "outside_grid"),
      ("forecast", "bad_syntax"),
      ("forecast a! 0", "bad_syntax"),
      ("forecast a 0-12", "outside_grid"),
      ("forecast a 0 coast moon", "unknown_district"),
      ("get rain 0-1 0 0", "bad_syntax"),
      ("get rain 0 0 0 0", "bad_syntax"),
      ("get rain 12 0 0", "outside_grid"),
      ("get rain 0 8 0", "outside_grid"),
    ] {
      expect send("a", "{line}\n") == "error {reason}\n"
    }

    expect send("a", "get rain 0 0 0\n") == "values 0 .\n"
  })
}

fn hourly_periods(count: Int) -> Text { List.filled_by(count, hour => "A={hour}").join(",") }

test "a refused bulletin says why, and leaves the connection open" with scenarios {
  with_setup(setup_json.replace(`"hours": 12`, `"hours": 48`), () => {
    malformed: List<Text> = [
      "",
      "6",
      "24 A=0-5",
      "-1 A=0-5",
      "+6 A=0-5",
      "06:00 A=0-5",
      "A=0-5",
      "6 A=0-5,B=5-11",
      "6 A=6-11,B=0-5",
      "6 A=0-24",
      "6 0-11",
      "6 A=0-5,",
      "6 ,A=0-5",
      "6 A=0-5, B=6",
      "6 A=0-5 B=6",
      "6 =0",
      "6 A=",
      "6 A=1=2",
      "6 A=5-0",
      "6 A!=0",
      "6 {"A".repeat(65)}=0",
      "6 {hourly_periods(33)}",
    ]
    for arguments in malformed {
      expect send("a", "bulletin b {arguments}\n") == "error bad_syntax\n"
    }

    expect send("a", "bulletin b 6 A=40-48\n") == "error outside_grid\n"
    expect send("a", "bulletin b 6 A=0,B=48\n") == "error outside_grid\n"
    expect send("a", "bulletin b 6 A=0-23 moor\n") == "error unknown_district\n"
    expect answer_to("bulletin b 6 A=0-23,A=47 lake")
      == "partial b lake 0 A: Forecast incomplete. | A: Forecast incomplete."
    expect answer_to("bulletin b 23 {hourly_periods(32)} lake lake")
      == "partial b lake 0 {List.filled(32, "A: Forecast incomplete.").join(" | ")}"
  })
}

test "a bad or misplaced limit is refused, and leaves the connection open" with scenarios {
  with_server(() => {
    numbers: List<Text> = ["0", "10001", "", "ten", "-5", "+5", "1.5", "5-6", "9".repeat(30)]
    for command in ["forecast q 0-11", "bulletin b 6 A=0-11"] {
      for ending in numbers.map(it => "max={it}") + ["max=50 max=60", "coast max=50", "MAX=50"] {
        expect send("a", "{command} {ending}\n") == "error bad_syntax\n"
      }

      expect send("a", "{command} max\n") == "error unknown_district\n"
    }

    for line in [
      "forecast max=50 q 0-11",
      "forecast q max=50 0-11",
      "bulletin b max=50 6 A=0",
      "bulletin b 6 max=5 A=0",
      "get rain 0 0 0 max=50",
      "districts max=50",
    ] {
      expect send("a", "{line}\n") == "error bad_syntax\n"
    }
  })
}

test "an unknown command closes the connection" with scenarios {
  with_server(() => {
    reply = write_bytes("a", "hello\nget rain 0 0 0\n", 1s)
    expect reply.bytes() == "error unknown_command\n"
    expect reply.is_closed()
  })
}

test "a bad or missing setup file stops the program before it listens" with scenarios {
  twins = setup_json.replace(`"hills"`, `"coast"`)
  scenarios.run(main, autostart: false, files: [("twins.json", twins)], () => {
    repeated = run_command("--listen 127.0.0.1:8090 --setup twins.json")
    expect repeated.exit_code == 2 and repeated.stdout == ""
    expect repeated.stderr.contains("repeats a district's name")
    missing = run_command("--listen 127.0.0.1:8090 --setup missing.json")
    expect missing.exit_code == 2 and missing.stdout == ""
    expect missing.stderr.contains("missing.json")
  })
}

// ## Wording a forecast

test "every district gets a paragraph" with scenarios {
  with_server(() => {
    _ = send("a", fair_day + "edit rain 0-6 0-3 0-1 50; wind 4 7 0 70\n")
    expect send("a", "forecast today 0-11\n").lines() == [
      "accepted today 3",
      "paragraph today coast 2 Showers in the north, clearing later. Light winds. Mild.",
      "paragraph today hills 2 Warning: gales in the north for a time. Dry. Light winds. Mild.",
      "paragraph today lake 2 Dry. Light winds. Mild.",
    ]
    expect send("a", "forecast late 7-11 hills hills\n").lines()
      == ["accepted late 1", "paragraph late hills 2 Dry. Light winds. Mild."]
  })
}

test "rain that returns to half of a district is worded" with scenarios {
  with_server(() => {
    _ = send("a", fair_day + "edit rain 0 0-3 0-3 80; rain 5-10 0-3 0-1 80\n")
    expect answer_to("forecast x 0-11 coast")
      == "paragraph x coast 2 Rain at first, rain in the north for a time, clearing later. "
        + "Light winds. Mild."
  })
}

test "a mild spell that never comes back is said to be 'at first'" with scenarios {
  with_server(() => {
    _ = send("a", fair_day + "edit temperature 6-11 0-3 0-3 -3; temperature 8-9 0-3 0-3 3\n")
    expect answer_to("forecast x 0-11 coast")
      == "paragraph x coast 2 Dry. Light winds. Mild at first, frost at times."
  })
}

test "plain words that only repeat the warnings are left out" with scenarios {
  contents = setup_json
    .replace(`"at_most": 88`, `"change": "easing to gales"`)
    .replace(`{"words": "breezy", "at_least": 20},`, "")
  with_setup(contents, () => {
    _ = send(
      "a",
      fair_day + "edit wind 0-3 0-3 0-3 25; wind 4-7 0-3 0-3 95; wind 8-11 0-3 0-3 70\n",
    )
    expect answer_to("forecast q 0-11 coast")
      == "paragraph q coast 2 Warning: storm-force winds for a time; gales later. Dry. Mild."
  })
}

test "an island moves its district's halves" with scenarios {
  mainland = `{"columns": [0, 3], "rows": [0, 3]}`
  with_island = setup_json
    .replace(`"rows": 4`, `"rows": 12`)
    .replace(mainland, mainland + `, {"columns": [0, 0], "rows": [11, 11]}`)
  (contents, rows, half) = each((copy setup_json, "0-3", "south"), (with_island, "0-11", "north"))
  with_setup(contents, () => {
    _ = send("a", fair_day.replace("0-3", rows) + "edit wind 0-11 0-3 3 70\n")
    expect answer_to("forecast q 0-11 coast")
      == "paragraph q coast 2 Warning: gales in the {half}. Dry. Gales in places. Mild."
  })
}

test "brief heat hides longer frost, but a bulletin's low shows it" with scenarios {
  with_server(() => {
    _ = send("a", fair_day + "edit temperature 2 0-3 0-3 28; temperature 6-9 0-3 0-3 -9\n")
    expect answer_to("bulletin b 6 Today=0-11 coast")
      == "bulletin b coast 2 Today: Dry. Light winds. Mild at first, hot for a time, mild later. "
        + "High 28, low -9. Wind up to 5."
  })
}

// ## Change words

test "'turning cold' isn't said where it was cold all along" with scenarios {
  with_setup(setup_json.replace(`"cold"`, `"cold", "change": "turning cold"`), () => {
    _ = send("a", fair_day + "edit temperature 6-11 0-3 0-3 5\n")
    expect answer_to("forecast q 0-11 coast")
      == "paragraph q coast 2 Dry. Light winds. Mild, turning cold later."
    _ = send("a", "edit temperature 0-5 0-3 0-3 -3\n")
    expect answer_to("forecast q 0-11 coast")
      == "paragraph q coast 3 Dry. Light winds. Frost, cold later."
  })
}

const showers_entry = `{"words": "showers", "at_least": 30},`

test "'clearing' isn't said where it was always dry" with scenarios {
  with_setup(setup_json.replace(showers_entry, ""), () => {
    _ = send("a", fair_day + "edit rain 0-5 0-3 2-3 90; rain 6-11 0-3 2-3 50\n")
    expect answer_to("forecast q 0-11 coast")
      == "paragraph q coast 2 Rain in the south, dry in the north later. Light winds. Mild."
  })
}

test "rain eases to showers only if their ranges are kept apart" with scenarios {
  (limit, words) = each(("", "showers"), (`"at_most": 69,`, "easing to showers"))
  entry = showers_entry.replace(`"words"`, limit + `"change": "easing to showers", "words"`)
  with_setup(setup_json.replace(showers_entry, entry), () => {
    _ = send("a", fair_day + "edit rain 0-5 0-3 0-3 90; rain 6-11 0-3 0-3 50\n")
    expect answer_to("forecast q 0-11 coast")
      == "paragraph q coast 2 Rain, {words} later. Light winds. Mild."
  })
}

test "a district clears though half of it was dry already" with scenarios {
  with_server(() => {
    _ = send("a", fair_day + "edit rain 0-6 0-3 0-1 50\n")
    expect answer_to("forecast q 0-11 coast")
      == "paragraph q coast 2 Showers in the north, clearing later. Light winds. Mild."
  })
}

test "a change is judged by the right hour in a call that starts late" with scenarios {
  with_server(() => {
    _ = send("a", fair_day + "edit rain 6-8 0-3 0-3 90\n")
    expect answer_to("forecast x 6-11 coast")
      == "paragraph x coast 2 Rain, clearing later. Light winds. Mild."
  })
}

// ## Asides

const showers_everywhere = "edit rain 0-11 0-3 0-3 30"

test "showers don't hide rain, nor cold frost" with scenarios {
  with_server(() => {
    frost = "temperature 0-11 0-3 0-3 9; temperature 0-11 0-3 0-2 -9"
    _ = send("a", fair_day + "{showers_everywhere}; rain 0-11 0-3 0-1 100; {frost}\n")
    expect answer_to("forecast q 0-11 coast")
      == "paragraph q coast 2 Showers. Rain in the north. Light winds. Cold. Frost in places."
    expect answer_to("forecast q 0-11 max=27 coast")
      == "paragraph q coast 2 Showers. Rain in the north."
    expect answer_to("forecast q 0-11 max=26 coast") == "paragraph q coast 2 Showers."
  })
}

test "an aside has the place and time of all its hours, in each period" with scenarios {
  with_server(() => {
    _ = send("a", fair_day + "{showers_everywhere}; rain 2 0-3 0-1 100; rain 9-11 0-3 2-3 100\n")
    expect answer_to("forecast q 0-11 coast")
      == "paragraph q coast 2 Showers. Rain in places at times. Light winds. Mild."
    rest = "Light winds. Mild. High 15, low 15. Wind up to 5. Chance of rain up to 100%."
    expect answer_to("bulletin b 6 Morning=0-5,Afternoon=6-11 coast")
      == "bulletin b coast 2 Morning: Showers. Rain in the north for a time. {rest} | "
        + "Afternoon: Showers. Rain in the south later. {rest}"
  })
}

test "a low threshold for widespread doesn't hide rain behind 'dry'" with scenarios {
  with_setup(setup_json.replace(`80, "scattered": 20`, `60, "scattered": 10`), () => {
    _ = send("a", fair_day + "edit rain 0-11 0-2 0-1 100\n")
    expect answer_to("forecast q 0-11 coast")
      == "paragraph q coast 2 Dry. Rain in the north. Light winds. Mild."
  })
}

test "a hazard beside milder weather gets its warning, and no aside" with scenarios {
  with_server(() => {
    _ = send("a", fair_day + "edit wind 0-11 0-3 0-3 25; wind 0-11 0-3 0-1 70\n")
    expect answer_to("forecast q 0-11 coast")
      == "paragraph q coast 2 Warning: gales in the north. Dry. Breezy. Mild."
  })
}

// ## Missing values

test "a district that lacks a value gets no paragraph" with scenarios {
  with_server(() => {
    _ = send("a", "edit rain 0-1 6-7 2-3 0; wind 0-1 6-7 2-3 5; temperature 0-1 6-7 2-3 1 1 1 .\n")
    _ = send("a", "edit temperature 0 7 3 1\n")
    expect send("a", "forecast x 0-1 lake\n") == "accepted x 1\nincomplete x lake 2\n"
    expect send("a", "forecast y 0 lake\n")
      .ends_with("paragraph y lake 2 Dry. Light winds. Cold.\n")
  })
}

test "a missing temperature doesn't hide a storm" with scenarios {
  with_server(() => {
    _ = send("a", "edit rain 0-11 0-7 0-3 90; wind 0-11 0-7 0-3 120; temperature 0-10 0-7 0-3 5\n")
    expect answer_to("forecast q 0-11 coast") == "incomplete q coast 1 Warning: storm-force winds."
    _ = send("a", "edit temperature 11 0-7 0-3 5\n")
    expect answer_to("forecast q 0-11 coast")
      == "paragraph q coast 2 Warning: storm-force winds. Rain. Cold."
  })
}

const lone_gale = "edit wind 4 0 0 70; temperature 0-11 0-7 0-3 15; temperature 6-11 0-3 2-3 40\n"

test "a hazard has no place or time if its own element lacks a value" with scenarios {
  with_server(() => {
    _ = send("a", lone_gale)
    expect answer_to("forecast q 0-11 coast")
      == "incomplete q coast 1 Warning: gales, extent unknown; extreme heat in the south later."
    expect answer_to("forecast q 0-11 lake") == "incomplete q lake 1"
  })
}

test "a period that lacks a value gets just its warnings, and spoils no other" with scenarios {
  with_server(() => {
    _ = send(
      "a",
      "edit rain 0-11 0-7 0-3 0; wind 0-10 0-7 0-3 5; temperature 0-11 0-7 0-3 15; "
        + "wind 4-7 0 0 70; temperature 8-9 0-3 2-3 40\n",
    )
    expect send("a", "bulletin b 6 Morning=0-5,Afternoon=6-11 coast lake\n").lines() == [
      "accepted b 2",
      "partial b coast 1 Morning: Warning: gales in the north from 10:00. Dry. Light winds. Mild. "
        + "High 15, low 15. Wind up to 70. | Afternoon: Warning: gales, extent unknown; "
        + "extreme heat in the south from 14:00 to 16:00. Forecast incomplete.",
      "partial b lake 1 Morning: {fair_period} | Afternoon: Forecast incomplete.",
    ]
  })
}

// ## Bulletins

test "each period of a bulletin has its own paragraph and figures" with scenarios {
  with_server(() => {
    _ = send("a", fair_day)
    _ = send(
      "a",
      "edit rain 0-3 0-3 0-1 50; temperature 0-1 0-3 0-3 11; temperature 8 2 2 19; "
        + "wind 6-11 0-3 0-3 25\n",
    )
    expect answer_to("bulletin b 6 Morning=0-5,Afternoon=6-11 coast")
      == "bulletin b coast 2 Morning: Showers in the north, clearing later. Light winds. Mild. "
        + "High 15, low 11. Wind up to 5. Chance of rain up to 50%. | "
        + "Afternoon: Dry. Breezy. Mild. High 19, low 15. Wind up to 25."
  })
}

test "a bulletin tells an hour of gales from eleven, where a forecast doesn't" with scenarios {
  with_server(() => {
    figures = "High 15, low 15. Wind up to 70."
    _ = send("a", fair_day + "edit wind 0 0-3 0-3 70\n")
    expect answer_to("bulletin b 6 Today=0-11 coast")
      == "bulletin b coast 2 Today: Warning: gales until 07:00. Dry. "
        + "Gales at first, winds easing later. Mild. {figures}"
    _ = send("a", "edit wind 0-10 0-3 0-3 70\n")
    expect answer_to("bulletin b 6 Today=0-11 coast")
      == "bulletin b coast 3 Today: Warning: gales until 17:00. Dry. "
        + "Gales, winds easing later. Mild. {figures}"
    expect answer_to("forecast q 0-11 coast")
      == "paragraph q coast 3 Warning: gales at first. Dry. Gales, winds easing later. Mild."
    _ = send("a", "edit wind 11 0-3 0-3 70\n")
    expect answer_to("bulletin b 6 Today=0-11 coast")
      == "bulletin b coast 4 Today: Warning: gales. Dry. Mild. {figures}"
  })
}

test "a warning gives each run of its hours, through midnight" with scenarios {
  with_server(() => {
    _ = send("a", fair_day + "edit wind 1-3 0 0 70; wind 2 0-3 0-3 65; wind 10-11 0 0 80\n")
    expect answer_to("bulletin b 20 Monday_night=0-11 coast")
      == "bulletin b coast 2 Monday night: Warning: gales in places from 21:00 to 00:00 and from "
        + "06:00, widespread from 22:00 to 23:00. Dry. Light winds at first, gales for a time, "
        + "winds easing later. Mild. High 15, low 15. Wind up to 80."
  })
}

// ## The setup's own words

test "the setup can replace the words for places, times and warnings" with scenarios {
  links = `
    {
      "north": "up north", "south": "down south", "east": "out east", "west": "out west",
      "scattered": "locally", "widespread": "general", "at_first": "early", "later": "late",
      "for_a_time": "briefly", "at_times": "on and off", "warning": "alert:"
    }
    `
  with_setup(setup_with_links(links), () => {
    _ = send("a", fair_day)
    _ = send(
      "a",
      "edit rain 0-2 0-3 0-1 50; wind 4-6 0 0 70; wind 5 0-3 0-3 70; temperature 2 2-3 0-3 30; "
        + "temperature 8 2-3 0-3 30\n",
    )
    expect answer_to("forecast q 0-11 coast")
      == "paragraph q coast 2 Alert: gales locally briefly, general briefly. "
        + "Showers up north early, clearing late. "
        + "Light winds early, gales briefly, winds easing late. "
        + "Mild on and off, hot out east on and off."
    _ = send(
      "a",
      "edit rain 0-11 0-3 0-3 0; wind 0-11 0-3 0-3 5; temperature 0-11 0-3 0-3 15; "
        + "rain 0-11 0-3 2-3 90; wind 0-11 0-1 0-3 45\n",
    )
    expect answer_to("forecast q 0-11 coast")
      == "paragraph q coast 3 Rain down south. Strong winds out west. Mild."
  })
}

test "the setup can replace 'extent unknown'" with scenarios {
  with_setup(setup_with_links(`{"extent_unknown": "data missing"}`), () => {
    _ = send("a", lone_gale)
    expect answer_to("forecast q 0-11 coast")
      == "incomplete q coast 1 Warning: gales, data missing; extreme heat in the south later."
  })
}

test "the setup can replace a bulletin's words, and add units" with scenarios {
  links =
    `{"temperature_unit": "°C", "wind_unit": " km/h", "high": "maximum", "time_until": "till"}`
  with_setup(setup_with_links(links), () => {
    _ = send("a", fair_day)
    _ = send(
      "a",
      "edit temperature 0-11 0-3 0-1 30; temperature 0-11 0-3 2-3 -3; temperature 0 0 3 -12; "
        + "rain 0-11 0-2 0 100\n",
    )
    expect answer_to("bulletin b 6 Today=0-11 coast")
      == "bulletin b coast 2 Today: Warning: severe frost in the south till 07:00. Dry. "
        + "Light winds. Hot in the north. Maximum 30°C, low -12°C. Wind up to 5 km/h. "
        + "Chance of rain up to 100%."
  })
}

test "'forecast incomplete' can be replaced, and gets a capital as a name doesn't" with scenarios {
  with_setup(setup_with_links(`{"incomplete": "état inconnu"}`), () => {
    expect answer_to("bulletin b 0 lundi_en_soiree=0 lake")
      == "partial b lake 0 lundi en soiree: État inconnu."
  })
}

// ## Length limits

const showers_and_a_gale = "edit rain 0-6 0-3 0-1 50; wind 4 7 0 70\n"

test "a forecast loses sentences from its end until it fits, but keeps its first" with scenarios {
  with_server(() => {
    _ = send("a", fair_day + showers_and_a_gale)
    opening = "paragraph q coast 2 Showers in the north, clearing later."
    expect answer_to("forecast q 0-11 max=56 coast") == "{opening} Light winds. Mild."
    expect answer_to("forecast q 0-11 max=55 coast") == "{opening} Light winds."
    expect answer_to("forecast q 0-11 max=49 coast") == opening
    expect answer_to("forecast q 0-11 max=10 coast") == opening
  })
}

test "a limit is for each district of its own request, and no other" with scenarios {
  with_server(() => {
    _ = send("a", fair_day + showers_and_a_gale)
    expect send("a", "forecast q 0-11 max=50\n").lines() == [
      "accepted q 3",
      "paragraph q coast 2 Showers in the north, clearing later. Light winds.",
      "paragraph q hills 2 Warning: gales in the north for a time. Dry.",
      "paragraph q lake 2 Dry. Light winds. Mild.",
    ]
    expect answer_to("forecast q 0-11 hills")
      == "paragraph q hills 2 Warning: gales in the north for a time. Dry. Light winds. Mild."
  })
}

test "requests of one name that run together keep their own limits" with scenarios {
  with_server(() => {
    _ = send("a", fair_day)
    requests = ["max=4", "", "max=17"].map(limit => "forecast q 0-11 {limit} lake\n")
    expect send("a", requests.join("")).lines()[3..] == [
      "paragraph q lake 1 Dry.",
      "paragraph q lake 1 Dry. Light winds. Mild.",
      "paragraph q lake 1 Dry. Light winds.",
    ]
  })
}

test "a period that has no sentence left loses its name" with scenarios {
  with_server(() => {
    _ = send("a", fair_day)
    _ = send(
      "a",
      "edit rain 0-3 0-3 0-1 50; temperature 0-1 0-3 0-3 11; temperature 8 2 2 19; "
        + "wind 6-11 0-3 0-3 25\n",
    )
    periods = "6 Morning=0-5,Afternoon=6-11"
    morning = "bulletin b coast 2 Morning: Showers in the north, clearing later. Light winds. "
      + "Mild. High 15, low 11. Wind up to 5. Chance of rain up to 50%."
    expect answer_to("bulletin b {periods} max=160 coast")
      == "{morning} | Afternoon: Dry. Breezy. Mild."
    expect answer_to("bulletin b {periods} max=140 coast") == "{morning} | Afternoon: Dry."
    expect answer_to("bulletin b {periods} max=139 coast") == morning
  })
}

test "a limit counts characters, and the setup's full stops end no sentence" with scenarios {
  with_setup(setup_with_links(`{"temperature_unit": "°C", "high": "max.", "low": "min."}`), () => {
    _ = send("a", fair_day)
    expect answer_to("bulletin b 6 Today=0-11 max=52 lake")
      == "bulletin b lake 1 Today: Dry. Light winds. Mild. Max. 15°C, min. 15°C."
    expect answer_to("bulletin b 6 Today=0-11 max=51 lake")
      == "bulletin b lake 1 Today: Dry. Light winds. Mild."
  })
}

test "a limit doesn't change the line's first word" with scenarios {
  with_server(() => {
    expect answer_to("forecast q 0-11 max=1 lake") == "incomplete q lake 0"
    _ = send("a", "edit rain 0-11 0-7 0-3 0; wind 0-10 0-7 0-3 5; temperature 0-11 0-7 0-3 15\n")
    expect answer_to("bulletin b 6 Morning=0-5,Afternoon=6-11 max=10000 lake")
      == "partial b lake 1 Morning: {fair_period} | Afternoon: Forecast incomplete."
    expect answer_to("bulletin b 6 Morning=0-5,Afternoon=6-11 max=70 lake")
      == "partial b lake 1 Morning: {fair_period}"
  })
}

test "a limit never hides a storm" with scenarios {
  with_server(() => {
    periods = "6 Today=0-5,Tonight=6-11"
    storm = "edit wind 8-9 0-3 0-3 120\n"
    _ = send("a", storm)
    vague = "Warning: storm-force winds, extent unknown."
    expect answer_to("forecast q 0-11 max=1 coast") == "incomplete q coast 1 {vague}"
    expect answer_to("bulletin b {periods} max=1 coast")
      == "partial b coast 1 Today: Forecast incomplete. | Tonight: {vague} Forecast incomplete."

    _ = send("a", fair_day + storm)
    tonight = "Tonight: Warning: storm-force winds from 14:00 to 16:00."
    expect answer_to("forecast q 0-11 max=1 coast")
      == "paragraph q coast 3 Warning: storm-force winds for a time."
    expect answer_to("bulletin b {periods} max=85 coast")
      == "bulletin b coast 3 Today: Dry. Light winds. | {tonight}"
    expect answer_to("bulletin b {periods} max=1 coast")
      == "bulletin b coast 3 Today: Dry. | {tonight}"

    _ = send("a", "edit wind 0 0-3 0-3 120\n")
    expect answer_to("bulletin b {periods} max=60 coast")
      == "bulletin b coast 4 Today: Warning: storm-force winds until 07:00. | {tonight}"
  })
}

test "a limit doesn't move a storm to another night of the same name" with scenarios {
  with_setup(setup_json.replace(`"hours": 12`, `"hours": 48`), () => {
    fair_days = fair_day.replace("0-11", "0-47")
    repeated = "6 Day=0-11,Night=12-23,Day=24-35,Night=36-47"
    opening = "Showers, clearing later. Light winds. Mild. High 15, low 15."
    storm = "Warning: storm-force winds from 20:00 to 22:00."

    _ = send("a", fair_days + "edit rain 0-6 6-7 2-3 50; wind 38-39 6-7 2-3 95\n")
    rest = "Night: Dry. | Day: Dry. | Night: {storm}"
    expect answer_to("bulletin b {repeated} max=160 lake")
      == "bulletin b lake 2 Day: {opening} | {rest}"
    expect answer_to("bulletin b {repeated} max=1 lake")
      == "bulletin b lake 2 Day: Showers, clearing later. | {rest}"
    expect answer_to("bulletin b 6 Mon=0-11,Mon_night=12-23,Tue=24-35,Tue_night=36-47 max=160 lake")
      == "bulletin b lake 2 Mon: {opening} Wind up to 5. | Tue night: {storm}"

    _ = send("a", "edit wind 38-39 6-7 2-3 5; wind 14-15 6-7 2-3 95\n")
    expect answer_to("bulletin b {repeated} max=160 lake")
      == "bulletin b lake 3 Day: {opening} Wind up to 5. | Night: {storm}"
  })
}

test "a limit keeps an incomplete period before a warning only if names repeat" with scenarios {
  with_server(() => {
    _ = send(
      "a",
      "edit rain 0-11 0-7 0-3 30; rain 0-11 0-3 0-1 100; wind 0-11 0-7 0-3 5; wind 7 0-3 0-3 95; "
        + "temperature 0-2 0-7 0-3 15; temperature 6-11 0-7 0-3 15\n",
    )
    storm = "A: Warning: storm-force winds from 13:00 to 14:00."
    expect answer_to("bulletin b 6 A=0-2,B=3-5,A=6-8,C=9-11 max=1 coast")
      == "partial b coast 1 A: Showers. | B: Forecast incomplete. | {storm}"
    expect answer_to("bulletin b 6 a=0-2,B=3-5,A=6-8,C=9-11 max=1 coast")
      == "partial b coast 1 a: Showers. | {storm}"
  })
}

test "a period that's shown says that it's incomplete, whatever the limit" with scenarios {
  with_server(() => {
    _ = send("a", "edit rain 0-11 0-7 0-3 0; wind 0-5 0-7 0-3 70\n")
    periods = "6 Morning=0-5,Afternoon=6-11"
    morning = "partial b lake 1 Morning: Warning: gales. Forecast incomplete."
    expect answer_to("bulletin b {periods} max=79 lake")
      == "{morning} | Afternoon: Forecast incomplete."
    expect answer_to("bulletin b {periods} max=78 lake") == morning
    expect answer_to("bulletin b {periods} max=30 lake") == morning
  })
}

test "a district or a period can still be named 'max'" with scenarios {
  with_setup(setup_json.replace(`"lake"`, `"max"`), () => {
    _ = send("a", fair_day)
    expect answer_to("forecast q 0-11 max") == "paragraph q max 1 Dry. Light winds. Mild."
    expect answer_to("bulletin b 6 max=5 max") == "bulletin b max 1 max: {fair_period}"
    expect answer_to("bulletin b 6 max=5 max=5 max") == "bulletin b max 1 max: Dry."
  })
}

// ## Turns and restarts
// Work takes no time here, so each line is read after one turn, while the calls are unfinished.
// For a new kind of call, copy a test that sends a request and an edit together.

test "a short call doesn't wait for a long one, or for the rest of a line" with scenarios {
  with_server(() => {
    _ = send("a", fair_day)
    expect send("a", "forecast long 0-11 coast\nforecast short 0-1 lake\ndistr").lines() == [
      "accepted long 1",
      "accepted short 1",
      "paragraph short lake 1 Dry. Light winds. Mild.",
      "paragraph long coast 1 Dry. Light winds. Mild.",
    ]
    expect send("a", "icts\n") == "districts coast hills lake\n"
  })
}

test "neither kind of call waits for a longer one of the other kind" with scenarios {
  with_server(() => {
    _ = send("a", fair_day)
    expect send("a", "bulletin long 6 A=0-5,B=6-11 coast\nforecast short 0-1 lake\n").lines()[2..]
      == [
        "paragraph short lake 1 Dry. Light winds. Mild.",
        "bulletin long coast 1 A: {fair_period} | B: {fair_period}",
      ]
    expect send("a", "forecast long 0-11 coast\nbulletin short 6 A=0,B=11 lake\n").lines()[2..] == [
      "bulletin short lake 1 A: {fair_period} | B: {fair_period}",
      "paragraph long coast 1 Dry. Light winds. Mild.",
    ]
  })
}

test "an edit restarts just the calls whose values it changes" with scenarios {
  with_server(() => {
    _ = send("a", fair_day)
    replies = send(
      "a",
      """
        forecast day 0-11
        forecast late 6-11 lake
        edit rain 0-5 6-7 2-3 80
        edit wind 0-11 0-7 0-3 5

        """,
    )

    expect replies.lines() == [
      "accepted day 3",
      "accepted late 1",
      "edited 2",
      "restarted day lake 2",
      "edited 3",
      "paragraph late lake 3 Dry. Light winds. Mild.",
      "paragraph day coast 3 Dry. Light winds. Mild.",
      "paragraph day hills 3 Dry. Light winds. Mild.",
      "paragraph day lake 3 Rain, clearing later. Light winds. Mild.",
    ]
  })
}

test "filling a gap restarts a call, whose hazard then gets its place and time" with scenarios {
  with_server(() => {
    _ = send("a", "edit wind 1-11 0-3 0-3 5; wind 0 0 0 70\n")
    expect send("a", "forecast x 0-11 coast\nedit wind 0 1-3 0-3 5; wind 0 0 1-3 5\n").lines() == [
      "accepted x 1",
      "edited 2",
      "restarted x coast 2",
      "incomplete x coast 2 Warning: gales in the north at first.",
    ]
  })
}

test "the hours between periods play no part" with scenarios {
  with_server(() => {
    _ = send("a", fair_day)
    expect send("a", "bulletin b 6 Early=0-3,Late=8-11 coast\nedit wind 5 0-3 0-3 100\n").lines()
      == [
        "accepted b 1",
        "edited 2",
        "bulletin b coast 2 Early: {fair_period} | Late: {fair_period}",
      ]
  })
}

// With `Early=0`, that period has been worded by the time that the edit arrives.
test "an edit of two periods restarts the bulletin once, and shows in both" with scenarios {
  early = each("0-3", "0")
  with_server(() => {
    _ = send("a", fair_day)
    change = "edit temperature 0 0 0 12; temperature 11 0 0 18\n"
    expect send("a", "bulletin b 6 Early={early},Late=8-11 coast\n{change}").lines() == [
      "accepted b 1",
      "edited 2",
      "restarted b coast 2",
      "bulletin b coast 2 Early: Dry. Light winds. Mild. High 15, low 12. Wind up to 5. | "
        + "Late: Dry. Light winds. Mild. High 18, low 15. Wind up to 5.",
    ]
  })
}

test "a limit still applies after a restart" with scenarios {
  with_server(() => {
    _ = send("a", fair_day)
    expect send("a", "forecast q 0-11 max=20 coast\nedit rain 0-11 0-3 0-3 90\n").lines() == [
      "accepted q 1",
      "edited 2",
      "restarted q coast 2",
      "paragraph q coast 2 Rain. Light winds.",
    ]
  })
}

// ## Races
// For a new command that reads or changes the grid, copy one of these. `simulate` runs its clients
// many times, in different orders.

test "edits of one row that arrive together are all kept" with scenarios {
  with_server(() => {
    replies = simulate(only: [], () => {
      tasks.map_index(3, i => send("client-{i}", "edit wind 0 {i} 0 {i}\n"))
    })

    expect replies.sorted() == ["edited 1\n", "edited 2\n", "edited 3\n"]
    expect send("a", "get wind 0 0-2 0\n") == "values 3 0 1 2\n"
  })
}

// Each version of the grid is all dry and calm, or all wet and windy, so any mixture would show.
test "no paragraph mixes grids while other workstations edit" with scenarios {
  with_server(() => {
    _ = send("a", fair_day)
    wet = "edit rain 0-11 0-7 0-3 80; wind 0-11 0-7 0-3 40\n"
    dry = "edit rain 0-11 0-7 0-3 0; wind 0-11 0-7 0-3 5\n"
    requests = ["forecast x 0-11\n", wet + dry + wet, "forecast x 0-5\n"]
    replies = simulate(only: [], () => tasks.map_index(3, i => send("client-{i}", requests[i])))
    for reply in [replies[0], replies[2]] {
      var answered = List<Text>()
      for line in reply.lines() {
        ["paragraph", "x", district, version, ..] = line.words().list() else continue
        weather = if version is "1" | "3" { "Dry. Light winds." } else { "Rain. Strong winds." }
        expect line == "paragraph x {district} {version} {weather} Mild."
        answered.push(district)
      }

      expect answered.sorted() == ["coast", "hills", "lake"]
    }
  })
}

// There's never any rain. Each edit changes both of the other elements, so any mixture would show.
test "no incomplete line mixes grids while another workstation edits" with scenarios {
  with_server(() => {
    _ = send("a", "edit wind 0-11 0-7 0-3 120; temperature 0-10 0-7 0-3 40\n")
    edits = "edit wind 0-11 0-7 0-3 70; temperature 11 0-7 0-3 40\n"
      + "edit wind 0-11 0-7 0-3 5; temperature 0-11 0-7 0-3 15\n"
    requests = ["forecast x 0-11 coast\n", edits, "forecast x 0-11 coast\n"]
    replies = simulate(only: [], () => tasks.map_index(3, i => send("client-{i}", requests[i])))
    for reply in [replies[0], replies[2]] {
      expect reply.lines().last() is some(
        "incomplete x coast 1 Warning: storm-force winds; extreme heat, extent unknown."
          | "incomplete x coast 2 Warning: gales; extreme heat." | "incomplete x coast 3"
      )
    }
  })
}

// Each version's figures are its own number, in every period, so any mixture would show.
test "no bulletin mixes grids while another workstation edits" with scenarios {
  with_server(() => {
    _ = send("a", fair_day + "edit wind 0-11 0-7 0-3 2\n")
    edits = [3, 4, 5].map(version => "edit wind 0-11 0-7 0-3 {version}\n").join("")
    requests = ["bulletin x 6 A=0,B=2-5,C=11\n", edits, "bulletin x 0 A=0,B=1,C=2\n"]
    replies = simulate(only: [], () => tasks.map_index(3, i => send("client-{i}", requests[i])))
    for reply in [replies[0], replies[2]] {
      var answered = List<Text>()
      for line in reply.lines() {
        ["bulletin", "x", district, version, ..] = line.words().list() else continue
        text = "Dry. Light winds. Mild. High 15, low 15. Wind up to {version}."
        expect line == "bulletin x {district} {version} A: {text} | B: {text} | C: {text}"
        answered.push(district)
      }

      expect answered.sorted() == ["coast", "hills", "lake"]
    }
  })
}

// ## Whatever three workstations do
// Generated requests and edits are made at once, and each answer is checked against the edits.

table Region | blocks: List<Text> {
  coast      | ["0-3 0-3"]
  hills      | ["4-7 0-1", "4-5 2-3"]
  lake       | ["6-7 2-3"]
}

type Hour = Int where 0 <= it < 6

data Target { regions: [Region; 3], ends: (Hour, Hour) }

type Action = paint(Target, is_wet: Bool) | ask(Target) | ask_badly

type Actions = List<Action> where it.size <= 6

fn Target.hours(self) -> List<Int> {
  hours = span_of(@ends)
  List.filled_by(hours.size(), at => hours.first + at)
}

fn Target.span(self) -> Text { "{span_of(@ends).first}-{span_of(@ends).last}" }

fn rain_patch(region: Region, hours: Str, is_wet: Bool) -> Text {
  region.blocks.map(block => "rain {hours} {block} {if is_wet { 80 } else { 0 }}").join("; ")
}

fn Action.line(self, request: Str) -> Text {
  match self {
    :paint(it, is_wet) => {
      "edit {it.regions.map(region => rain_patch(region, it.span(), is_wet)).join("; ")}\n"
    }
    :ask(it) => "forecast {request} {it.span()} {it.regions.map(region => region.name).join(" ")}\n"
    :ask_badly => "forecast {request} 0-12\n"
  }
}

// One client's actions, and what it was sent. It asks for a value before and after each action, so
// that the versions there bound the one that the action met.
data Transcript { actions: List<Action>, lines: List<Text> }

fn play(client: Str, actions: [Action]) -> Transcript {
  probe = "get wind 0 0 0\n"
  commands = List.filled_by(actions.size, at => probe + actions[at].line("r{at}") + probe)
  Transcript { actions, lines: send(client, commands.join("")).lines().map(line => "{line}") }
}

fn Transcript.replies(self) -> List<Text> {
  @lines.filter(line => not (line.starts_with("paragraph ") or line.starts_with("restarted ")))
}

fn number_in(line: Str, at: Int) -> Int { line.words().get(at)?.to_int() else panic("no number") }

// The edits, by the version that each made.
type History = Map<Int, (Target, Bool)>

// Whether it's wet in each of the hours, in one version of the grid.
fn rain_in(history: History, version: Int, region: Region, hours: [Int]) -> List<Bool> {
  hours.map(hour => {
    var is_wet = false
    for earlier in 2..=version {
      (target, value) = history.get(earlier) else panic("no edit made that version")
      if target.regions.has(region) and target.hours().has(hour) { is_wet = value }
    }

    is_wet
  })
}

// What the server says of that rain while nobody else is using it.
fn undisturbed_text(rain: [Bool]) -> Text {
  patches = List.filled_by(rain.size, hour => rain_patch(:lake, "{hour}", rain[hour]))
  reply = send("quiet", "edit {patches.join("; ")}\nforecast x 0-{rain.size - 1} lake\n")
  reply.lines()[2].words().list()[4..].join(" ")
}

// Checks the lines about one call, which was accepted at one of the `versions`.
fn expect_call(
  history: History,
  lines: [Text],
  region: Region,
  hours: [Int],
  versions: (Int, Int),
) {
  expect lines.size > 0 and lines[lines.size - 1].starts_with("paragraph ")
  answer = lines[lines.size - 1]

  // It restarts only for a change in its own values, and isn't answered after one until it has.
  var seen = List.filled_by(
    versions.1 - versions.0 + 1,
    at => rain_in(history, versions.0 + at, region, hours),
  )
  for line in lines[..lines.size - 1] {
    now = rain_in(history, number_in(line, 3), region, hours)
    expect line.starts_with("restarted ") and seen.any(before => before != now)
    seen = [now]
  }

  rain = rain_in(history, number_in(answer, 3), region, hours)
  expect seen.has(rain)
  expect answer.words().list()[4..].join(" ") == undisturbed_text(rain)
}

fn expect_transcript(history: History, transcript: Transcript) {
  replies = transcript.replies()
  var line_count = replies.size
  for at, action in transcript.actions {
    [before, reply, after] = replies[3 * at..3 * at + 3] else panic("that's three")
    versions = (number_in(before, 1), number_in(after, 1))
    match action {
      :paint(_, _) => expect versions.0 < number_in(reply, 1) <= versions.1
      :ask_badly => expect reply == "error outside_grid"
      :ask(target) => {
        regions = Region.all.filter(region => target.regions.has(region))
        expect reply == "accepted r{at} {regions.size}"
        for region in regions {
          lines = transcript.lines.filter(line => line.contains(" r{at} {region.name} "))
          expect_call(history, lines, region, target.hours(), versions)
          line_count += lines.size
        }
      }
    }
  }

  expect transcript.lines.size == line_count
}

test "each call is answered once, from one grid, whatever three workstations do" (
  scripts: [Actions; 3],
) with scenarios {
  with_server(() => {
    _ = send("quiet", fair_day)
    transcripts = simulate(only: [], () => tasks.map_index(3, i => play("client-{i}", scripts[i])))
    var history = History()
    for transcript in transcripts {
      replies = transcript.replies()
      expect replies.size == 3 * transcript.actions.size
      for at, action in transcript.actions {
        :paint(target, is_wet) = action else continue
        version = number_in(replies[3 * at + 1], 1)
        expect not history.has(version)
        history[version] = (target, is_wet)
      }
    }

    for transcript in transcripts { expect_transcript(history, transcript) }
  })
}

// ## Slow clients, closing and shutdown
// Work takes no time here, so calls only stay unfinished while their client isn't reading.

const wordy_count = 200

const long_words = "A".repeat(200)

// One request's paragraphs are more than a socket holds.
fn wordy_setup() -> Text {
  districts = List.filled_by(wordy_count, i => {
    `{"name": "NAME", "blocks": [{"columns": [0, 0], "rows": [0, 0]}]}`.replace("NAME", "d{i}")
  })

  `
    {
      "grid": {"columns": 8, "rows": 4, "hours": 12},
      "districts": [DISTRICTS],
      "wording": {
        "coverage": {"widespread": 80, "scattered": 20},
        "phrases": {"rain": [PHRASE], "wind": [PHRASE], "temperature": [PHRASE]}
      }
    }
    `
    .replace("DISTRICTS", districts.join(", "))
    .replace("PHRASE", "\{\"words\": \"{long_words}\"}")
}

// Leaves the server sending the paragraphs of one request, with the calls of another unfinished.
fn stall(edit client: listener.Connection) {
  client.send(fair_day + "forecast short 0-3\nforecast long 0-11\n")
  client.flush()
  wait(1s)
}

fn expect_every_answer(edit client: listener.Connection) {
  for line in ["edited 1", "accepted short {wordy_count}", "accepted long {wordy_count}"] {
    expect client.read_line(1000) == line
  }

  text = "{long_words}. {long_words}. {long_words}."
  for request in ["short", "long"] {
    for i in 0..wordy_count {
      expect client.read_line(1000) == "paragraph {request} d{i} 1 {text}"
    }
  }

  expect client.read_line(1000) fails :closed
}

test "an idle connection is closed after an hour" with scenarios {
  with_server(() => {
    expect send("a", "edit rain 0 0 0 1\n") == "edited 1\n"
    wait(59m)
    expect not write_bytes("a", "", 1s).is_closed()
    wait(2m)
    expect write_bytes("a", "", 1s).is_closed()
  })
}

test "a client that closes its sending side gets its answers, and holds nobody up" with scenarios {
  with_setup(wordy_setup(), () => {
    socket = net.connect("127.0.0.1", scenarios.port)
    var client = listener.wrap_outgoing(socket.id(), 10s)
    stall(edit client)

    Net.shutdown(socket)
    expect send("other", "get wind 0 0 0\n") == "values 1 5\n"
    expect_every_answer(edit client)
  })
}

test "a client that closes its sending side gets its bulletin" with scenarios {
  with_server(() => {
    _ = send("a", fair_day)
    socket = net.connect("127.0.0.1", scenarios.port)
    var client = listener.wrap_outgoing(socket.id(), 10s)
    client.send("bulletin b 6 A=0-5,B=6-11 lake\n")
    client.flush()
    Net.shutdown(socket)
    expect client.read_line(1000) == "accepted b 1"
    expect client.read_line(1000) == "bulletin b lake 1 A: {fair_period} | B: {fair_period}"
  })
}

test "a shutdown doesn't wait for an idle client" with scenarios {
  with_server(() => {
    expect send("a", "edit rain 0 0 0 1\n") == "edited 1\n"
    since = checkpoint()
    send_sigterm()
    expect since.exit_codes() == [0]
    elapsed_ms = checkpoint().at - since.at
    expect elapsed_ms < 1000
  })
}

test "at shutdown, unfinished calls get 2 seconds" with scenarios {
  with_setup(wordy_setup(), () => {
    socket = net.connect("127.0.0.1", scenarios.port)
    var client = listener.wrap_outgoing(socket.id(), 10s)
    stall(edit client)

    since = checkpoint()
    _ = tasks.all(() => {
      wait(2s)
      expect since.exit_codes() == []
      expect_every_answer(edit client)
    }, send_sigterm)

    expect since.exit_codes() == [0]
  })
}

test "at shutdown, an unfinished bulletin gets 2 seconds" with scenarios {
  with_setup(wordy_setup(), () => {
    socket = net.connect("127.0.0.1", scenarios.port)
    var client = listener.wrap_outgoing(socket.id(), 10s)
    client.send(fair_day + "forecast short 0-3\nbulletin long 6 A=0-1,B=2-11 d0\n")
    client.flush()
    wait(1s)

    since = checkpoint()
    _ = tasks.all(() => {
      wait(2s)
      expect since.exit_codes() == []
      for _ in 0..3 + wordy_count { _ = client.read_line(1000) }
      text = "{long_words}. {long_words}. {long_words}. High 15, low 15. Wind up to 5."
      expect client.read_line(2000) == "bulletin long d0 1 A: {text} | B: {text}"
    }, send_sigterm)

    expect since.exit_codes() == [0]
  })
}

test "a client that never reads can't hold up a shutdown for more than 4 seconds" with scenarios {
  with_setup(wordy_setup(), () => {
    socket = net.connect("127.0.0.1", scenarios.port)
    var client = listener.wrap_outgoing(socket.id(), 10s)
    stall(edit client)

    since = checkpoint()
    send_sigterm()
    expect since.exit_codes() == [0]
    elapsed_ms = checkpoint().at - since.at
    expect 2000 <= elapsed_ms <= 4000
  })
}
