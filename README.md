# Forecast wording server

This server turns forecasters' hourly grids of rain chance, wind and temperature into a short
paragraph for each district, or into a bulletin of several named periods. Workstations edit the grids
and ask for the districts over TCP. Each district's answer returns as soon as it's finished, and an
edit restarts only the unfinished ones whose values it changes.

Build the server, and start it with the example's three districts:

    stet build
    tmp/main --listen 127.0.0.1:7300 --setup example/setup.json

In another bash terminal, fill the grids, add some showers and a gale, and ask for a forecast:

    exec 3<>/dev/tcp/127.0.0.1/7300
    echo 'edit rain 0-11 0-7 0-3 0; wind 0-11 0-7 0-3 5; temperature 0-11 0-7 0-3 15' >&3
    echo 'edit rain 0-6 0-3 0-1 50; wind 4 7 0 70' >&3
    echo 'forecast today 0-11' >&3
    head -n 6 <&3

That prints:

    edited 1
    edited 2
    accepted today 3
    paragraph today coast 2 Showers in the north, clearing later. Light winds. Mild.
    paragraph today hills 2 Warning: gales in the north for a time. Dry. Light winds. Mild.
    paragraph today lake 2 Dry. Light winds. Mild.

## The protocol
A command is one line, and gets one reply, in order. HOURS, COLUMNS and ROWS are spans such as `3`
or `0-11`, counted from 0, with column 0 in the west and row 0 in the north. An ELEMENT is `rain`,
`wind` or `temperature`. VERSION counts the edits so far.

| Command | Reply | |
|-|-|-|
| `edit ELEMENT HOURS COLUMNS ROWS VALUE…` | `edited VERSION` | Give one value for all the cells, or one for each, row by row. A `.` leaves its cell alone. Join several patches with `;` to make them one edit. |
| `get ELEMENT HOUR COLUMNS ROWS` | `values VERSION VALUE…` | A `.` is a cell with no value yet. |
| `districts` | `districts NAME…` | |
| `forecast REQUEST HOURS [max=N] [DISTRICT…]` | `accepted REQUEST COUNT` | Starts a *call* for each district named, or for all of them. REQUEST is a name that you choose. For `max=N`, see [Length limits](#length-limits). |
| `bulletin REQUEST CLOCK PERIODS [max=N] [DISTRICT…]` | `accepted REQUEST COUNT` | The same, but each call words all of PERIODS. See [Bulletins](#bulletins). |

You can go on sending commands while calls run. These lines arrive between the replies, and each
call ends with one of the first four.

| Line | |
|-|-|
| `paragraph REQUEST DISTRICT VERSION TEXT` | The paragraph for that version of the grid, which was the latest when the call finished. |
| `incomplete REQUEST DISTRICT VERSION [WARNING]` | One of the district's cells has no value for one of the hours. WARNING is the warning sentence, if a value that it does have is hazardous. |
| `bulletin REQUEST DISTRICT VERSION TEXT` | All of a bulletin's periods, for that version of the grid. |
| `partial REQUEST DISTRICT VERSION TEXT` | The same, but at least one period lacks a value. |
| `restarted REQUEST DISTRICT VERSION` | An edit changed the call's values, so it has begun again. |

In an `incomplete` line, an element that has all its values gets the warnings that a paragraph would
give. If it lacks any, its hazards have no place or time, and a missing value is never a hazard:

    incomplete today coast 1 Warning: gales, extent unknown; extreme heat in the south later.

### Refusals
A refused command changes nothing, and its reply is `error` and one of these reasons. The server
closes the connection after the last three.

| Reason | What was wrong |
|-|-|
| `bad_syntax` | The command isn't in the form that's given here. A name has 1 to 64 letters, digits, hyphens and underscores, and a span's ends are in order and under 1,024. |
| `outside_grid` | The grid doesn't have one of the hours, columns or rows. |
| `bad_value` | A value isn't a whole number in its element's range. That's 0 to 100 for rain, 0 to 500 for wind and -200 to 400 for temperature, in the phrase table's units. |
| `wrong_value_count` | A patch has neither one value, nor one for each of its cells. |
| `edit_too_large` | The edit would write over 100,000 more rows than all the grids have. |
| `unknown_district` | The setup has no district of that name. |
| `too_many_calls` | The connection would have over 2,000 unfinished calls, or they would cover over 500 million cell-hours, not counting the gaps between periods. That's its *quota*, for forecasts and bulletins together. Districts that overlap heavily may have to be requested in parts. |
| `out_of_memory` | The edit would take the server past 70% of its memory, or a request arrived when it was already there. |
| `unknown_command` | The line is empty, isn't UTF-8, or doesn't begin with a command. |
| `line_too_long` | The line has over 8 MiB. |
| `server_full` | The server has no room for another connection. |

## Bulletins
CLOCK, from 0 to 23, is the hour of the day at which the grid's hour 0 begins. PERIODS is 1 to 32 of
`NAME=HOURS`, joined by commas with no spaces. A NAME is formed like a request's, and may repeat. A
period has at most 24 hours, and begins after the one before it ends. Hours between periods play no
part. After the edits above, `bulletin b 6 This_morning=0-5,Afternoon=6-11 hills` is answered with:

    bulletin b hills 2 This morning: Warning: gales in the north from 10:00 to 11:00. Dry. Light winds. Mild. High 15, low 15. Wind up to 70. | Afternoon: Dry. Light winds. Mild. High 15, low 15. Wind up to 5.

- A period has its name as it's given, but with underscores as spaces. Then comes the paragraph that
  `forecast` would give for its hours, and then its figures.
- Its warnings have clock times in place of "at first", "later", "for a time" and "at times". Each
  unbroken run of hours is given, as in "until 07:00 and from 10:00 to 12:00 and from 16:00", and a
  run that fills the period has no time.
- The figures are the extremes over all the district's cells in the period's hours. The last is
  "Chance of rain up to 50%.", which is left out if it's 0.
- A period that lacks a value has only the warning sentence of an `incomplete` line, with clock
  times, and then "Forecast incomplete."

## Length limits
For text messages, give either command `max=N`, where N is a whole number from 1 to 10000. It goes
just after HOURS or PERIODS. Any other N, or `max=N` anywhere else or twice, is `error bad_syntax`.
The limit belongs to its own request, and still applies after a call restarts.

- It's on each answer's text, which is all that follows VERSION and its space. It counts characters
  (Unicode code points), so "°C" is 2.
- A text that's too long loses whole sentences, last first, until it fits. Nothing marks the cut. A
  full stop inside the setup's own words doesn't end a sentence.
- A period that has no sentence left loses its name too, and the ` | ` before it.
- **Some sentences always stay,** with their periods' names. If they alone are over the limit, so is
  the text, and whatever sends the messages has to allow for that. They are:
  - the text's first sentence
  - every warning, even one that repeats an earlier period's
  - if any two periods have the same name, the first sentence of every period before one with a
    warning, so that a reader can count which is meant
  - "Forecast incomplete.", in any period that's shown. An incomplete period with no warning may
    still go whole.
- The line's first word, such as `partial`, is the same as without the limit.

After the edits above, `bulletin b 6 Early=0-3,Later=4-11 max=85 hills` is answered with:

    bulletin b hills 2 Early: Dry. Light winds. Mild. | Later: Warning: gales in the north until 11:00.

## The setup file
example/setup.json shows the format. If the file is missing or has a mistake, the program says why
and exits with 2. The file has three things:

- `grid` has up to 1,024 columns, 1,024 rows and 384 hours, and at most 50 million cell-hours.
- `districts` lists up to 1,000, each with its own name and one or more blocks of cells. A district's
  halves are those of the smallest rectangle around it.
- `wording` has the phrase table and its thresholds.

### The wording
- `phrases` lists up to 50 for each element, with the most notable first. A phrase's `words` fit the
  values from `at_least` to `at_most`. It may be `hazardous`, and may have `change` words, such as
  "clearing".
- `coverage` has two percentages. A phrase is said of a district if it fits `widespread` percent of
  the cells, and "in places" if it fits `scattered` percent. It's then "in the north" if it's
  widespread in that half and less than scattered in the south, and likewise for the other halves.
- Milder weather doesn't hide an element's most notable phrase, which is the first that fits
  `scattered` percent of the district in any hour. Unless that's hazardous, or the element's sentence
  has a clause for it, it gets a sentence of its own just after. This is called an *aside*, and is
  the second sentence of "Showers. Rain in the north later." An aside has no change words or clock
  times, and speaks of all the hours in which the phrase reaches `scattered`. It names a half only if
  that's the same in each of them.
- `change` words are used when a phrase takes over from another, but not if, in the hour before, it
  already covered the place that's named. To cover the district or a half is to fit `widespread`
  percent of its cells, and to cover "in places" is to fit `scattered` percent of the district's.
  There are two limits to allow for:
  - "Easing to showers" won't follow "rain" unless their ranges are kept apart. In the example,
    "showers" fits every value that "rain" does, so it would need `"at_most": 69`.
  - The table can't tell a rise from a fall. "Easing to showers" would follow "dry" too, so choose
    words that suit both, such as "turning showery".
- A hazardous phrase gets a warning if it fits one cell for one hour. A warning names a half only
  if all of the hazard is there.
- `links` is optional, and replaces the words around the phrases. None of them can be blank.

| Keys of `links` | Their usual words |
|-|-|
| `north`, `south`, `east`, `west` | "in the north", "in the south", "in the east", "in the west" |
| `scattered`, `widespread` | "in places", "widespread" |
| `at_first`, `later`, `for_a_time`, `at_times` | "at first", "later", "for a time", "at times" |
| `warning`, `extent_unknown` | "warning:", "extent unknown" |
| `nothing` | "nothing to report", which is the whole paragraph if it has no phrases |
| `time_from`, `time_to`, `time_until`, `time_and` | "from", "to", "until", "and", around clock times |
| `high`, `low`, `top_wind`, `rain_chance` | "high", "low", "wind up to", "chance of rain up to" |
| `incomplete` | "forecast incomplete" |
| `temperature_unit`, `wind_unit` | There's no unit unless its key is given. It follows its figure with no space added, as in `"°C"` or `" km/h"`. |

## Limits to allow for
- The grids are kept only in memory, and there's no sign-in.
- A length limit never cuts a warning, even a repeated one, so a text may be over its limit.
- The word after a bulletin's CLOCK is always its PERIODS, so `max=5` there is a period named "max".
- The table's order decides what's most notable, so brief heat can hide longer frost.
- An island moves its district's halves, so it's best made its own district.
- A call restarts for as long as edits keep changing its values, and gives no warning until it
  finishes.
- Calls left unanswered when a connection ends must be requested again.
- An edit is only sure to be made once its reply has been read.
- Allow 2.5 GB of memory for the largest grid. The grids take 470 to 650 MB, depending on the build,
  and replacing them all in one edit briefly doubles that. The server takes its limit from
  STET_MEMORY, as in `STET_MEMORY=2500M`, or else from its container or machine.
- On the largest grid, wording 1,000 districts for 200 hours takes about 3 seconds on one core, and a
  little longer as bulletins of 32 periods.
- Everyone waits while an edit is made and while calls are checked against it. For an edit of every
  row of the largest grid, that's about a second in all, even with 20 busy workstations. Each
  connection that has spent its whole quota on one-hour calls of huge districts adds about half a
  second.

NOTES.md has the finer rules, such as the timeouts.

## What's proved
`stet prove` shows that these hold for every grid, district and phrase table. The proofs cover the
grid, the work on a call once it's started, and the choice of what to say. They don't promise that an
answer arrives. What holds for a forecast also holds for each period of a bulletin, and is about the
full text unless a length limit is mentioned.

- **No hazard goes unnamed.** If a hazardous phrase fits one of a call's cells in one of its hours,
  the answer's line has its words in a warning, whatever the length limit or the missing values.
- **Warnings are exact.** Only hazards that the cells have are chosen. Each gets a place and hours if
  and only if its element has all its values. Its hours are just those in which it fits a cell, and
  so are the runs that a bulletin splits them into. It's for the whole district only if it's
  widespread, and for a half only if all of it is there.
- **Each chosen phrase is supported.** It and its place meet the thresholds in every hour that it
  speaks of, and the choice of "later", "at times" and so on matches those hours. Change words are
  chosen only if, in the hour before, another phrase could be said and theirs didn't cover the place.
- **Notable weather is chosen.** Each element's most notable phrase gets a warning, a clause or an
  aside, and an aside has exactly the hours in which it reaches `scattered`. If a phrase comes and
  goes, it or a more notable one is chosen for some hours between the first change and the last.
- **Gaps and figures are right.** A call is found incomplete if and only if it lacks a value. A
  complete period has figures, each is a value in its cells and hours, and none there goes beyond it.
- **A limit cuts only whole sentences.** A text that fits is unchanged, and with no limit it has all
  that was worded for each period. A shortened one has its first sentence, and the others that stay
  are in order, under their own periods' names. If names repeat, every period before a warning keeps
  its first sentence. A period that's marked as incomplete is shown whole or not at all. The text
  fits, unless nothing is left but the sentences that always stay.
- **No answer mixes grids.** It's exactly what reading all its hours from one version gives, and the
  hours between periods play no part. On moving to a newer grid, a call restarts if and only if one
  of its values has changed, and the others keep their progress. The queue never loses or repeats a
  call, and a call leaves it when its answer is made.
- **An edit does just what it says.** The grid accepts it if and only if it fits the grid and the
  limit on rows. Each cell then has the last value that it was given, and the rest keep theirs. An
  edit that the grid refuses changes nothing. The server may refuse one before the grid sees it, for a
  value out of range or for lack of memory.
- **A district has each cell of its blocks once,** and no other. Its halves are those of the smallest
  rectangle around it.

## What's only tested
`stet test --scripts` runs the tests, and then the scripts in test/ against the built server.

- **The words themselves are only tested,** beyond naming each hazard. That covers places, times,
  "extent unknown", figures, periods' names, their order, what's dropped as a repeat, and that each
  choice reaches the text. So is the choice among phrases that are all supported, that change words
  and asides come just when they're due, and that a "widespread" time leaves out no hour.
  src/support.tests reads the text back, and checks it against generated grids, tables and gaps.
- **The order of cuts is only tested.** src/message.tests checks against a slow model that a limit
  takes from the end, and no more than it must. Other tests check that the shortening is given the
  right sentences, names and limit, and that the incomplete periods are marked.
- **The way from a command to its reply is only tested.** That covers reading the setup and the
  commands, the refusals and limits, making the right edit or calls, and writing and sending each
  line, including its first word, request, district and VERSION.
- **That every call finishes, on the latest grid, is only tested,** with several workstations at
  once, at shutdown, and after a client has closed its sending side. The compiler does check that
  nothing waits between moving to the latest grid and working on it.
- **Time and memory are only tested.** The scripts try the largest grid, a full server and too little
  memory. They check that finding the calls that an edit touches holds nobody up for seconds, that
  calls and bursts of commands don't starve each other, and that an edit's time depends only on the
  rows that it writes. The idle timeout is tested too.

It isn't proved that the server never panics. Indexes and arithmetic that the compiler can't prove
safe are checked at run time, and a failure ends that connection. Nothing tests `out_of_memory` for a
forecast or a bulletin, or the 60-second timeouts.
