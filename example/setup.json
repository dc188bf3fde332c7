{
  "grid": {"columns": 8, "rows": 4, "hours": 12},
  "districts": [
    {"name": "coast", "blocks": [{"columns": [0, 3], "rows": [0, 3]}]},
    {"name": "hills", "blocks": [{"columns": [4, 7], "rows": [0, 1]}, {"columns": [4, 5], "rows": [2, 3]}]},
    {"name": "lake", "blocks": [{"columns": [6, 7], "rows": [2, 3]}]}
  ],
  "wording": {
    "coverage": {"widespread": 80, "scattered": 20},
    "phrases": {
      "rain": [
        {"words": "rain", "at_least": 70},
        {"words": "showers", "at_least": 30},
        {"words": "dry", "at_most": 29, "change": "clearing"}
      ],
      "wind": [
        {"words": "storm-force winds", "at_least": 89, "hazardous": true},
        {"words": "gales", "at_least": 62, "at_most": 88, "hazardous": true},
        {"words": "strong winds", "at_least": 39},
        {"words": "breezy", "at_least": 20},
        {"words": "light winds", "at_most": 19, "change": "winds easing"}
      ],
      "temperature": [
        {"words": "extreme heat", "at_least": 38, "hazardous": true},
        {"words": "severe frost", "at_most": -10, "hazardous": true},
        {"words": "hot", "at_least": 28},
        {"words": "frost", "at_most": 0},
        {"words": "warm", "at_least": 20},
        {"words": "cold", "at_most": 9},
        {"words": "mild", "at_least": 10, "at_most": 19}
      ]
    }
  }
}
