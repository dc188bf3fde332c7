# Notes

## Open questions
- Should the grids survive a restart? SPEC.md doesn't say so, and they're kept in memory only. A workstation sends them again.
- Who may edit? SPEC.md has no sign-in, so anyone who can reach the port may.

## Rules that must always hold
1. Every phrase is supported by the grid under the supplied thresholds.
2. A value marked hazardous is mentioned, even if it covers only one cell for one hour.
3. No paragraph mixes values from before and after an edit.
4. An edit restarts the unfinished calls whose values it changes, and no others.
5. Every call that's accepted gets exactly one answer.
6. An edit changes just the cells that it names, and one that's refused changes nothing.
