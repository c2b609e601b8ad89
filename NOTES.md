# Notes

## Open questions about the spec
- **Which sport, and what's "the required number"?** Football: eleven slots, of which one is the goalkeeper's.
- **Do the captaincy and the duties belong to a team or to a formation?** To each formation, so that whoever takes a penalty is on the pitch.
- **May a repair move another starter to avoid a placeholder?** No. Only reserves are promoted.
- **May an edition be released with placeholders?** Yes, but the lead has to say so, since a release can't be undone.
- **May next year's edition start before this year's is released?** No, so "last year" never shifts under a report.

## Rules that must always hold
1. Every lineup has exactly eleven different players, all from its own squad.
2. Nobody is put in a position that they can't play.
3. A club transfer leaves national selection alone.
4. A released edition never changes.
5. A hole goes to the best-rated reserve who can play there. A placeholder is marked as one, and plays only where no reserve can.
6. A repair leaves alone each starter who can stay, and every captain and duty taker is in the lineup.
7. The lead's reports miss no team that uses a placeholder, and no change from last year.
