# Notes

## Rules that must always hold
1. Every phrase is supported by the grid under the supplied thresholds. Change words are never said of a place that their phrase already covered in the hour before.
2. A hazardous value in a call's cells and hours is named in its answer, even if it covers only one cell for one hour, even if other values are missing, and whatever the length limit.
3. Before any length limit, a paragraph always words each element's most notable phrase that reaches `scattered` in any hour.
4. A hazard gets no place or time if its element lacks a value in the cells and hours of the forecast or the period. Otherwise its clock times cover exactly the period's hours in which its phrase fits one of the district's cells.
5. Each figure is a value in the period's cells and hours, and no value there goes beyond it.
6. A length limit leaves a text that fits unchanged. A shortened text has only whole sentences of the full text, in their order, each under its own period's name. It never lets a warning pass for another period's, or shows an incomplete period without saying so.
7. Every answer comes from one version of the grid, whether it's a paragraph, an `incomplete` line or a bulletin with all its periods, figures and times.
8. An edit changes just the cells that it names, and one that's refused changes nothing.
9. An edit restarts the unfinished calls whose values it changes, and no others.
10. Every call that's accepted gets exactly one answer, whatever edits are made, unless its connection ends first.
11. Within README.md's limits, finding which calls an edit touches never ends a connection, or holds up the others for seconds. One wait is accepted: each connection that has spent its whole quota on one-hour calls of huge districts adds about half a second, so several of them can add up to seconds.
12. Commands take about as long on a connection that has calls as on another, and calls that they don't touch still finish while they keep arriving.

## Other rules
- A district's middle row or column is in neither of its halves.
- Each hour is described by the first phrase that's widespread, or else by the first that's scattered. If there's neither, nothing is said of that hour.
- Change words are judged by the hour before a clause's first hour alone, even if it's "at times". A clause that begins in the first hour of a forecast or a period never has them.
- A sentence words the opening and closing spells, the most notable phrase between them, and any there that takes over a third of the hours. Other spells are left out of it, but see rules 2 and 3.
- A widespread opening or closing spell takes in the patchy hours of its phrase that lie between it and other weather.
- An opening spell drops "at first" if it lasts at least half the hours and the sentence ends with a "later".
- Warnings come first, then rain, wind and temperature. A sentence is left out if each of its clauses has the same words, place and timing as a warning. Timing here is "at first", "later" and so on, even where the warning has clock times.
- Writing the value that a cell already has restarts nothing. Edits that land between two turns of a call's work restart it once, or not at all if they cancel out. That includes its own connection's edits, so a `restarted` line may follow the replies to several commands. A bulletin restarts whole, even if the period that changed had been read already.
- A district that's named twice in a request gets one call. Request names needn't be unique.
- A client that closes its sending side still gets its answers. At shutdown, calls get at least 2 seconds to finish, and the server exits within 4. An idle connection is closed after an hour.
- A connection is closed, and its calls are lost, if its client stops for 60 seconds in the middle of a line, or leaves the server waiting that long to send. So a client has to keep reading while it sends.
- Toward `out_of_memory`, an edit's rows count at about 5 bytes a cell. The rows that it replaces still count, so a smaller edit may be accepted. So do the old rows that a slow client's calls still hold.
- If memory runs out while a connection reads a long line or works on its calls, that connection is reset. The grids are kept. Bulletins that finish together may have about 200 MB of text between them, which is over 6 KB a period for 1,000 districts and 32 periods. More than that has to be requested in parts.
