# Reviews

## 2027-01-07, of ded248d

### What was tried
All of it was run against the built server. Nothing went wrong but what's listed below.
- About 50,000 forecasts and bulletins from random grids, districts, tables, holes and limits. A
  separate model checked their warnings, clock times, figures and shortening exactly, and that the
  cells support every other phrase.
- Odd commands, numbers and line endings, half-closed connections, and setup files that are cut
  short, misspelt or in other scripts.
- Two editors racing three readers: none of 3,000 bulletins mixed two grids.
- The largest grid with 1,000 districts, a 5 MB edit during its calls, a shutdown while busy, too
  little memory, and the 60-second timeouts.

### Bugs

**1. A length limit can move a storm warning to the wrong night.** Use example/setup.json with
`"hours": 48`, and send:

    edit rain 0-47 0-7 0-3 0; wind 0-47 0-7 0-3 5; temperature 0-47 0-7 0-3 15
    edit rain 0-6 6-7 2-3 50; wind 38-39 6-7 2-3 95
    bulletin b 6 Day=0-11,Night=12-23,Day=24-35,Night=36-47 max=160 lake

The first night is calm, and the storm is on the second. The program answers:

    bulletin b lake 2 Day: Showers, clearing later. Light winds. Mild. High 15, low 15. Wind up to 5. | Night: Warning: storm-force winds from 20:00 to 22:00.

That's byte for byte its answer when the storm is on the first night (`wind 14-15`). So the reader
expects the storm a day early, and is told nothing of the night when it comes.

The right answer must not read as the first night's warning. Names may repeat, and then only their
order tells the periods apart, as it does without the limit. SPEC.md says that every phrase is
supported by the grid, and the night that follows that "Day" has no storm. Each step here follows
README.md, but the ticket's cut, from the end only, never leaves out a period in the middle.

**2. Edits that follow a request on the same connection take minutes, where seconds would do.** Use
the example's wording, a grid of 500 by 500 cells and 168 hours, and 100 districts that tile it in
blocks of 50 by 50. Fill it with rain 0, wind 5 and temperature 15. Send `forecast q 0-167`. Then,
reading all the while, send one edit for each element, hour and district, with the district changing
fastest: `edit rain 0 0-49 0-49 50`, `edit rain 0 50-99 0-49 50` and so on, then wind 25 and
temperature 22. That's 50,400 short lines, sent without waiting for their replies.

| How they're sent | Until the last reply and paragraph |
|-|-|
| Before the request | 2 s |
| After it, on another connection | 8.5 s |
| After it, on the same connection | **247 s** |

The right answer is the same paragraphs in seconds. A workstation that edits while its calls run is
SPEC.md's main case, and README.md says "You can go on sending commands while calls run." The
program took about 200 edits a second, and the rest waited, so the grid was up to four minutes behind
what the forecaster had sent. With 24 districts on 480 by 500 cells, 12,096 edits took 55 s against
1.2 s.

### For the owner to decide
README.md or NOTES.md names each of these, and each could hurt a user.
- **May a text be over its limit for its warnings' sake?** The ticket allows that only for the first
  sentence, and this is NOTES.md's open question. After the ticket's FAIR and
  `edit wind 1 0 0 70; wind 3 0-3 0-3 70; wind 7 0 0 70; wind 9 0-3 0-3 70`, the text of
  `bulletin b 6 Today=0-5,Tonight=6-11 max=160 coast` has 221 characters, and nothing in the line
  says so. A sender that cuts it at 160 loses most of tonight's warning.
- **May a limit cut "Forecast incomplete."?** With gales everywhere and no temperatures,
  `bulletin b 6 Today=0-11 max=30 lake` gives `partial b lake 1 Today: Warning: gales.` The ticket
  asks for this, but whoever gets just the text can't tell that heat and frost weren't checked.
- **Should `max=N` in the place of PERIODS be refused?** On a grid of 168 hours,
  `bulletin b 6 max=160 lake` is answered with hour 160, as a period named "max", and with no limit.
- **Should a call that keeps restarting ever give its warnings?** One cell, edited 20 times a second,
  kept a call on a district of 90,000 cells and 384 hours from answering for all 80 seconds of the
  edits. Any hazard elsewhere in the district would wait as long.
- **Should a client be told when its accepted calls are lost?** Each of these ends them with no line
  that says so:
  - A shutdown just after a request for 1,000 districts on the largest grid. None was answered.
  - Running short of memory. With `STET_MEMORY=300M` and the grids filled until an edit was refused,
    four requests for 1,000 districts were accepted, and all four connections were reset.
  - A blank line, which gets `error unknown_command` and closes the connection.

## 2027-01-07, second review, of 1a70e2e

The code is the same as in the review above, so its two bugs and its questions still stand.

### What was tried
All of it was run against the built server. Nothing went wrong but what's listed below.
- Edits that touch none of the running calls, with districts of several shapes and sizes.
- Districts given cell by cell, up to a million blocks, and 50 hazards at once for each element.
- Five shapes of the largest grid, each replaced five times by two editors in turn, in 2.5 GB.
  Sending a whole grid hour by hour, and reading it all back, without waiting for replies.
- A small call beside 20 busy workstations, and after 20 had hung up. A line that takes 76 seconds
  to arrive, three minutes of queued commands, and 8 MiB lines of names, dots and patches.
- Setups through a link or a pipe, or with a byte order mark, a repeated key, a null or a fraction.
- Weather that meets a threshold but isn't worded, and a district with an island.

### Bugs

**1. An edit outside every district can stall the server, and lose another workstation's calls.** Use
the example's wording, and a grid of 360 by 360 cells and 384 hours. Have 196 districts of 25 by 25
cells, which tile columns and rows 0 to 349. Fill the grid with rain 0, wind 5 and temperature 15.
On one connection, send `forecast q 0-383` ten times, which are all accepted. Then, on another, edit
the last column, which is in no district:

    edit rain 0-383 359 0-359 9; wind 0-383 359 0-359 9; temperature 0-383 359 0-359 9

The right answer is all 1,960 paragraphs, with no restart, which take 15 s without the edit. The
calls are within NOTES.md's limits, and README.md says that those an edit doesn't touch "keep all
their progress". The program answered nobody for 10 s, not even `districts` on a third connection.
Then it reset the first connection, with no paragraph and no error line, and logged "task stopped: it
used its 10000 ms of processor time". That happened in all three tries.

One request is enough:

| Districts | Edits, of the last column as above | With no edit | With the edits |
|-|-|-|-|
| 1,000 of one column each, on 1,024 by 1,024 cells and 47 hours | 1 | 3 s | **Reset after 10 s** |
| 980 of 10 columns by 12 rows, 35 across, on the grid above | 1 | 2 s | 8 s |
| The same 980 | 30, with values 0 to 29 | 2 s | **118 s and 177 s** |

The 30 edits take 12 s when no call is running. With the calls, other connections waited up to 7 s
for a reply. Unlike bug 2 above, the edits come from another connection, each waits for its reply,
and no call restarts. A faster machine may stall for less than 10 s, and so escape the reset.

### For the owner to decide
NOTES.md names the rule behind each of these, and each could hurt a user. The first three use
example/setup.json, after the ticket's FAIR, and `forecast q 0-11 coast`.
- **May a milder phrase that's widespread hide a worse one that meets its threshold?**
  - `edit rain 0-11 0-3 0-1 100` gives "Rain in the north." Making the south wetter, by
    `edit rain 0-11 0-3 2-3 30`, turns that into just "Showers."
  - `edit temperature 0-11 0-3 0-3 9; temperature 0-11 0-3 0-2 -9` gives "Cold.", with no word of
    the frost on three quarters of the district.
  - With `coverage` of 60 and 10, `edit rain 0-11 0-2 0-1 100` gives "Dry.", though rain is certain
    all day in 6 of the 16 cells. README.md's setup section reads as if it would be worded.
- **May a brief spell hide a longer one of the opposite kind?**
  `edit temperature 2 0-3 0-3 28; temperature 6-9 0-3 0-3 -9` gives "Mild at first, hot for a time,
  mild later." One hot hour is worded, and four of frost everywhere aren't.
- **Should an island move a district's halves?** Give the grid 12 rows, fill them, and add the cell
  at column 0, row 11 to coast. Gales along the mainland's southern edge, by
  `edit wind 0-11 0-3 3 70`, then give "Warning: gales in the north."
- **Should edits be made if their sender doesn't read the replies?** With 1,000 one-cell edits in a
  file, bash's `cat edits > /dev/tcp/127.0.0.1/7300` succeeds, but only the first 433 were made, in
  every try. Later forecasts would come from the half-edited grid.
