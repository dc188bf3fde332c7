import ./helpers { example_setup }

with Latest = shared_state.new(Grid.new(example_setup().shape)),
  ComparisonCache = comparison_cache.empty()

test "an edit between two turns restarts only the calls that were accepted before it" {
  supplied = example_setup()
  var reader = Session { setup: supplied }, editor = Session { setup: supplied }
  expect reader.reply_to("forecast early 0-11 lake") == "accepted early 1"
  expect editor.reply_to("edit wind 0 7 3 30") == "edited 1"
  expect reader.reply_to("forecast late 0-11 lake") == "restarted early lake 1\naccepted late 1"
}

test "edits between two turns restart a call once, and a refused request doesn't hide that" {
  supplied = example_setup()
  var session = Session { setup: supplied }
  expect session.reply_to("forecast q 0-11 lake coast") == "accepted q 2"
  expect session.reply_to("edit wind 0 7 3 30") == "edited 1"
  expect session.reply_to("edit wind 1 7 3 30") == "edited 2"
  expect session.reply_to("forecast late 0-12") == "restarted q lake 2\nerror outside_grid"
}
