# Reviews

## 2027-01-09, of f215784
**No bug found.**

### What was tried
All of it went through the built server, on Postgres.
- **Input:** odd names for players, teams, accounts, windows and formations (blank, NUL, 100 emoji, quotes, `%`, dots). Nulls, repeated fields, huge numbers, and bad paging and searches.
- **Rules that meet:** 13,500 random edits, windows, undos and changes of duties, over 45 releases, with many equal ratings. A checker written for this review looked at every lineup and reply, each preview and undo, the three reports, and the released editions.
- **A stranger:** no token, a wrong one, and an editor's on each lead's route. Edits to a released edition.
- **A repeat:** retries after the team, account or window had gone, after a release, and ten at once.
- **Callers at once:** four editors and four readers on two copies, while the draft was discarded and restarted. No reply was a 5xx, and no team was read half changed.
- **A restart:** killing the server during a window of 10,000 moves saved nothing, and the retry saved it once.
- **Another program:** the database refused a `truncate`, an update to a released edition, and an update that began before the release and committed after it.
- **Size:** 26 teams at every limit. Then 800 and 1,600 teams with 50 formations each, and a window of 10,000 moves. Every request succeeded, though slowly (7, below).

### Known gaps, for the owner to decide
README.md or NOTES.md allows each of these. Each was seen, and could hurt a user.
1. **Removing a lead may not end their access.** Lead A gives lead B's account a new token and keeps it. After A is removed, that token still works, and the list of accounts shows nothing odd. Should a removal end the tokens that the account handed out?
2. **After a discard, an old player id can mean someone else.** Add Ivo (id 28), discard the draft, start it again, and add Teo (id 28). A late request to retire Ivo retires Teo, with 200. Should player ids never be used again, like those of teams and windows?
3. **A duty can't be set for a player who's benched in any formation.** With a 4-4-2 and a one-striker formation, giving the second striker the penalties gets 422 `not_in_lineup`. This is the open question in NOTES.md.
4. **An undo can reverse a later decision that matches the window's.** A window retires a player. An editor brings them back, and then retires them again. The undo gets 200, and they're back at their club. Should rule 13 count that as later work?
5. **A placeholder can play while real players could fill the lineup.** A starting right back can also play center back. Sign a second right back: they stay on the bench, and a placeholder stays at center back. Should a repair move a starter to avoid that?
6. **A repair's choice of duties sticks, and an editor's can be dropped.** A defender rated 45 who joins a lineup of placeholders first keeps all four duties after a striker rated 95 signs. Saving a formation with a placeholder as captain gets 200 with another captain, where setting duties gets 409 `placeholder`.
7. **A large window holds up other callers.** With 40 edits queued behind a 10 s window, reads waited 8 s. An edit that waits 30 s gets 503, and saves nothing. With 800 teams of 50 formations, saving a window took 78 s and undoing it 92 s. With 1,600, saving took 226 s of the 5 minutes allowed.
8. **Two kinds of retry get 409.** A large window's gets `already_done`, so a client that lost the reply can't get that list of repairs again. An import that reuses its keys in the next edition within a day gets `key_reused`.
9. **Another program can put a placeholder in two squads.** Signing its replacement, or disbanding the second team, then gets a bare 404.
