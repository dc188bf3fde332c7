{
  "grid": {"columns": 8, "rows": 4, "hours": 12},
  "districts": [
    {"name": "coast", "blocks": [{"columns": [0, 3], "rows": [0, 3]}]},
    {"name": "hills", "blocks": [{"columns": [4, 7], "rows": [0, 1]}, {"columns": [4, 5], "rows": [2, 3]}]},
    {"name": "lake", "blocks": [{"columns": [6, 7], "rows": [2, 3]}]}
  ]
}
