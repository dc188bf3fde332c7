const valid = `
  {
    "grid": {"columns": 8, "rows": 4, "hours": 12},
    "districts": [
      {"name": "coast", "blocks": [{"columns": [0, 3], "rows": [0, 3]}]},
      {"name": "hills", "blocks": [{"columns": [4, 7], "rows": [1, 2]}]}
    ],
    "wording": {
      "coverage": {"widespread": 80, "scattered": 20},
      "phrases": {
        "rain": [{"words": "showers", "at_least": 30, "at_most": 69}],
        "wind": [{"words": "gales", "at_least": 62, "hazardous": true}],
        "temperature": []
      }
    }
  }
  `

// What the operator is told if `from` is changed to `to` in a valid file.
fn complaint(from: Str, to: Str) -> Text {
  _ = json.decode_strict<SetupFile>(valid.replace(from, to)) catch e { return "{e}" }
  "accepted"
}

expect Setup.new(json.decode_strict<SetupFile>(valid)).districts.map((_, it) => it.cell_count)
  == [16, 8]

expect complaint("hills", "coast").contains("repeats a district's name")
expect complaint("hills", each("", "the hills")).contains("must be 1 to 64 letters")
expect complaint("[4, 7]", "[4, 8]").contains("outside the grid")
expect complaint("[1, 2]", "[1, 4]").contains("outside the grid")
expect complaint("[1, 2]", "[2, 1]").contains("in that order")
expect complaint(`{"columns": [4, 7], "rows": [1, 2]}`, "").contains("needs a block")

expect complaint(`8, "rows": 4, "hours": 12`, `1024, "rows": 1024, "hours": 48`)
  .contains("50 million")

expect complaint("showers", each("", " ", `two\nlines`)).contains("no control characters")
expect complaint("69", "29").contains("at_least above at_most")
expect complaint("80", "19").contains("scattered above widespread")

// If this were skipped, a hazard would go unmentioned.
expect complaint("hazardous", "hazard").contains("hazard")
