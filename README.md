# Next Season's Game Rosters

An HTTP service on Postgres that keeps a football game's rosters, one edition a year. SPEC.md says what it's for.
