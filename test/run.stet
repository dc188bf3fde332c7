// Runs the built server on real sockets, with as many cell-hours and districts as it allows.
import server/listener
import ./client { Client, Layout, ask, block, check, next_line, with_server, wording_with }

const district_count = 1000
const everywhere = "0-199 0-499 0-499"

const phrases = `
  "rain": [{"words": "rain", "at_least": 70}, {"words": "dry", "at_most": 29}],
  "wind": [{"words": "gales", "at_least": 62, "hazardous": true}],
  "temperature": [{"words": "mild"}]
  `

// The districts are blocks of 20 by 12 cells, and d0 is in the north-west corner.
fn largest_layout() -> Layout {
  districts = List.filled_by(district_count, i => block(i % 25 * 20, i / 25 * 12, 20, 12))
  Layout { columns: 500, rows: 500, hours: 200, districts, wording: wording_with(phrases) }
}

// Sorts the lines that arrive until every district has its answer, and drops their versions.
fn answers(edit connection: listener.Connection) -> List<Text> {
  var lines = List<Text>(), answered = 0
  while answered < district_count {
    line = next_line(edit connection)
    words = line.words().list()
    if words[0] is "paragraph" | "incomplete" | "bulletin" { answered += 1 }
    lines.push((words[..3] + words[4..]).join(" "))
  }

  lines.sorted()
}

fn expected_answers(request: Str, first: Str, extra: [Text]) -> List<Text> {
  paragraphs = List.filled_by(district_count, i => {
    "paragraph {request} d{i} {if i == 0 { first } else { "Dry. Mild." }}"
  })

  (paragraphs + extra).sorted()
}

// As many periods as there may be, which between them have all 200 hours.
fn all_periods() -> Text {
  List.filled_by(32, at => "P={at * 200 / 32}-{(at + 1) * 200 / 32 - 1}").join(",")
}

// Only d0 has gales, in the first hour and the last.
fn expected_bulletins() -> List<Text> {
  calm = "Dry. Mild. High -100, low -100. Wind up to 5."
  windy = "Dry. Mild. High -100, low -100. Wind up to 70."
  lines = List.filled_by(district_count, i => {
    var periods = List.filled(32, "P: {calm}")
    if i == 0 {
      periods[0] = "P: Warning: gales in the north until 07:00. {windy}"
      periods[31] = "P: Warning: gales in the north from 13:00. {windy}"
    }

    "bulletin news d{i} {periods.join(" | ")}"
  })

  (lines + ["restarted news d0"]).sorted()
}

// The same with a limit of 160. The periods share a name, so all are shown before d0's last
// warning.
fn expected_messages() -> List<Text> {
  calm = "P: Dry. Mild. High -100, low -100. Wind up to 5."
  windy = "P: Warning: gales in the north until 07:00. | {"P: Dry. | ".repeat(30)}"
    + "P: Warning: gales in the north from 13:00."
  lines = List.filled_by(district_count, i => {
    "bulletin sms d{i} {if i == 0 { windy } else { "{calm} | {calm} | {calm} | P: Dry." }}"
  })

  lines.sorted()
}

fn check_largest_requests(edit editor: listener.Connection, edit reader: listener.Connection) {
  each_cell = " -100".repeat(500 * 500)
  ask(edit editor, "edit rain {everywhere} 0; wind {everywhere} 70", "edited 1")

  // There are no temperatures yet.
  ask(edit reader, "forecast early 0-199", "accepted early {district_count}")
  warnings = List.filled_by(district_count, i => "incomplete early d{i} Warning: gales.")
  if answers(edit reader) != warnings.sorted() { panic("wrong warnings") }

  ask(edit editor, "edit wind {everywhere} 5; temperature {everywhere}{each_cell}", "edited 2")
  ask(edit reader, "get temperature 199 0-499 0-499", "values 2{each_cell}")

  // The request takes hundreds of turns, and the edit changes an hour that's read in the first few.
  ask(edit reader, "forecast week 0-199", "accepted week {district_count}")
  ask(edit editor, "edit wind 0 0 0 70", "edited 3")
  warned = "Warning: gales in the north at first. Dry. Mild."
  if answers(edit reader) != expected_answers("week", warned, ["restarted week d0"]) {
    panic("the edit should have restarted and changed only d0")
  }

  ask(edit reader, "bulletin news 6 {all_periods()}", "accepted news {district_count}")
  ask(edit reader, "forecast soon 1 d1", "accepted soon 1")
  check(next_line(edit reader), "paragraph soon d1 3 Dry. Mild.")
  ask(edit editor, "edit wind 199 0 0 70", "edited 4")
  if answers(edit reader) != expected_bulletins() { panic("wrong bulletins") }
  ask(edit reader, "bulletin sms 6 {all_periods()} max=160", "accepted sms {district_count}")
  if answers(edit reader) != expected_messages() { panic("wrong messages") }
  ask(edit reader, "bulletin news 6 {"A=0,".repeat(2_000_000)}A=0", "error bad_syntax")
  ask(edit editor, "get wind 0 0 0".pad_end(8 << 20), "values 4 70")
  ask(edit editor, "x".repeat((8 << 20) + 1), "error line_too_long")
}

fn check_fair_answers(edit connection: listener.Connection, request: Str) {
  if answers(edit connection) != expected_answers(request, "Dry. Mild.", []) {
    panic("wrong paragraphs for {request}")
  }
}

fn main() {
  var last = with_server(largest_layout().setup(), "2500M", port => {
    var editor = Client(port), reader = Client(port)
    check_largest_requests(edit editor.connection, edit reader.connection)

    // A client that closes its sending side still gets its paragraphs.
    reader.connection.send("forecast day 1-24\n")
    Net.shutdown(reader.socket)
    check(next_line(edit reader.connection), "accepted day {district_count}")
    check_fair_answers(edit reader.connection, "day")

    var client = Client(port)
    ask(edit client.connection, "forecast night 1-24", "accepted night {district_count}")
    client
  })

  // So does one whose calls were unfinished at shutdown. They take a few tenths of a second.
  check_fair_answers(edit last.connection, "night")
}
