# Forecast wording server

Turns forecasters' hourly grids of rain chance, wind and temperature into a short paragraph for
each district. Paragraphs return over TCP as they finish, and an edit restarts only the unfinished
calls whose values it changes. The grids are kept in memory, and there's no sign-in.

    stet build
    tmp/main --listen 127.0.0.1:7300 --setup example/setup.json

Then, in bash:

    exec 3<>/dev/tcp/127.0.0.1/7300
    echo 'edit rain 0-11 0-7 0-3 0; wind 0-11 0-7 0-3 5; temperature 0-11 0-7 0-3 15' >&3
    echo 'edit rain 0-6 0-3 0-1 50; wind 4 7 0 70' >&3
    echo 'forecast today 0-11' >&3
    head -n 6 <&3

That prints:

    edited 1
    edited 2
    accepted today 3
    paragraph today coast 2 Showers in the north, clearing later. Light winds. Mild.
    paragraph today hills 2 Warning: gales in the north for a time. Dry. Light winds. Mild.
    paragraph today lake 2 Dry. Light winds. Mild.

## The protocol
A command is one line, and gets one reply, in order. HOURS, COLUMNS and ROWS are spans such as `3`
or `0-11`, counted from 0, with column 0 in the west and row 0 in the north. An ELEMENT is `rain`,
`wind` or `temperature`. VERSION counts the edits so far.

| Command | Reply | |
|-|-|-|
| `edit ELEMENT HOURS COLUMNS ROWS VALUE…` | `edited VERSION` | Give one value for all the cells, or one for each, row by row. A `.` leaves its cell alone. Join several patches with `;` to make them one edit. |
| `get ELEMENT HOUR COLUMNS ROWS` | `values VERSION VALUE…` | A `.` is a cell with no value yet. |
| `districts` | `districts NAME…` | |
| `forecast REQUEST HOURS [DISTRICT…]` | `accepted REQUEST COUNT` | Starts a *call* for each district named, or for all of them. REQUEST is a name that you choose. |

You can go on sending commands while calls run. These lines arrive between the replies, and each
call ends with one of the first two.

| Line | |
|-|-|
| `paragraph REQUEST DISTRICT VERSION TEXT` | The paragraph for that version of the grid, which was the latest when the call finished. |
| `incomplete REQUEST DISTRICT VERSION` | One of the district's cells has no value for one of the hours. |
| `restarted REQUEST DISTRICT VERSION` | An edit changed the call's values, so it has begun again. |

A refused command changes nothing, and gets `error` and a reason from src/refusal.stet. The server
closes the connection after `error unknown_command`, `error line_too_long` and `error server_full`.

## The setup file
example/setup.json shows the format. It has the grid's size, the districts, each made of one or
more blocks of cells, and the wording:

- `phrases` lists each element's phrases, with the most notable first. A phrase's `words` fit the
  values from `at_least` to `at_most`. It may be `hazardous`, and may have `change` words, such as
  "clearing", which are used when it takes over from another phrase.
- `coverage` has two percentages. A phrase is said of a district if it fits `widespread` percent of
  the cells, and "in places" if it fits `scattered` percent. It's then "in the north" if it's
  widespread in that half and less than scattered in the south, and likewise for the other halves.
- A hazardous phrase gets a warning if it fits one cell for one hour. A warning names a half only
  if all of the hazard is there.
- `links` is optional, and replaces words such as "in the north" and "later" (src/phrases.stet).

## What's proved
These hold for every grid and phrase table, whenever the code returns.
- Each phrase and place that's chosen meets the thresholds in every hour that it speaks of, and the
  choice of "at first", "later", "for a time" or "at times" matches those hours.
- If a hazardous phrase fits one cell at one hour, a warning that covers that hour is chosen.
- A call's answer is exactly what reading all its hours from one version of the grid gives.
- On moving to a newer grid, a call restarts if and only if one of its cells has changed in one of
  its hours. The others keep all their progress.
- An accepted call stays in line until it's answered, and is answered at most once.
- An edit that the grid refuses leaves it unchanged.

## What's only tested
- Finding a district's cells and halves, and handing each element's values to its own phrases.
- Turning the chosen phrases into text. One test reads the text back, and checks it against the
  cells of generated grids.
- That an edit writes just the cells it names, and that every call does finish.
- The protocol, including that each connection moves to the latest grid before it works.

test/run.stet runs the built server on the largest grid, with 1,000 districts. Wording them all for
200 hours takes about 3 seconds on one core, and the server needs about 650 MB.
