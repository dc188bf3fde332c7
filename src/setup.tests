const valid = `
  {
    "grid": {"columns": 8, "rows": 4, "hours": 12},
    "districts": [
      {"name": "coast", "blocks": [{"columns": [0, 3], "rows": [0, 3]}]},
      {"name": "hills", "blocks": [{"columns": [4, 7], "rows": [1, 2]}]}
    ],
    "wording": {
      "coverage": {"widespread": 80, "scattered": 20},
      "phrases": {
        "rain": [{"words": "showers", "at_least": 30, "at_most": 69}],
        "wind": [{"words": "gales", "at_least": 62, "hazardous": true}],
        "temperature": []
      }
    }
  }
  `

// What the operator is told if `from` is changed to `to` in a valid file.
fn complaint(from: Str, to: Str) -> Text {
  _ = json.decode_strict<SetupFile>(valid.replace(from, to)) catch e { return "{e}" }
  "accepted"
}

expect Setup.new(json.decode_strict<SetupFile>(valid)).districts.map((_, it) => it.cell_count)
  == [16, 8]

expect complaint("hills", "coast").contains("repeats a district's name")
expect complaint("hills", each("", "the hills")).contains("must be 1 to 64 letters")
expect complaint("[4, 7]", "[4, 8]").contains("outside the grid")
expect complaint("[1, 2]", "[1, 4]").contains("outside the grid")
expect complaint("[1, 2]", "[2, 1]").contains("in that order")
expect complaint(`{"columns": [4, 7], "rows": [1, 2]}`, "").contains("needs a block")

expect complaint(`8, "rows": 4, "hours": 12`, `1024, "rows": 1024, "hours": 48`)
  .contains("50 million")

expect complaint("showers", each("", " ", `two\nlines`)).contains("no control characters")
expect complaint("69", "29").contains("at_least above at_most")
expect complaint("80", "19").contains("scattered above widespread")

// If this were skipped, a hazard would go unmentioned.
expect complaint("hazardous", "hazard").contains("hazard")

// ## Each limit in README.md is allowed, and one more isn't

fn accepts(from: Str, to: Str) -> Bool { complaint(from, to) == "accepted" }

fn accepts_grid(columns: Int, rows: Int, hours: Int) -> Bool {
  accepts(`8, "rows": 4, "hours": 12`, "{columns}, \"rows\": {rows}, \"hours\": {hours}")
}

expect accepts_grid(1024, 4, 1) and not accepts_grid(1025, 4, 1)
expect accepts_grid(8, 1024, 1) and not accepts_grid(8, 1025, 1)
expect accepts_grid(8, 4, 384) and not accepts_grid(8, 4, 385)
expect accepts_grid(500, 500, 200) and not accepts_grid(500, 500, 201)
expect accepts("hills", "h".repeat(64)) and not accepts("hills", "h".repeat(65))

fn accepts_phrases(count: Int) -> Bool {
  accepts("[]", "[{List.filled(count, `{"words": "mild"}`).join(", ")}]")
}

expect accepts_phrases(50) and not accepts_phrases(51)

fn accepts_districts(count: Int) -> Bool {
  entry = `{"name": "NAME", "blocks": [{"columns": [0, 0], "rows": [0, 0]}]},`
  more = List.filled_by(count - 2, i => entry.replace("NAME", "d{i}")).join("")
  accepts(`"districts": [`, `"districts": [` + more)
}

expect accepts_districts(1000) and not accepts_districts(1001)

// ## From the file to the districts

type Near = Int where 0 <= it <= 3
type Corners = ((Near, Near), (Near, Near))

test "a district has the cells of all the blocks in its entry" (
  first: Corners,
  rest: List<Corners>,
) {
  blocks = ([first] + rest).map((((a, b), (c, d))) => (min(a, b), max(a, b), min(c, d), max(c, d)))
  entries = blocks.map(((west, east, north, south)) => {
    "\{\"columns\": [{west}, {east}], \"rows\": [{north}, {south}]}"
  })

  text = valid.replace(`{"columns": [4, 7], "rows": [1, 2]}`, entries.join(", "))
  supplied = Setup.new(json.decode_strict<SetupFile>(text))
  hills = supplied.districts.get("hills") else panic("it's in the file")
  for row in 0..4 {
    for column in 0..8 {
      expect hills.runs.any(run => run.row == row and run.columns.has(column)) == blocks.any(
        ((west, east, north, south)) => west <= column <= east and north <= row <= south
      )
    }
  }
}
