# Reviews

## 2027-01-09, second review, of 20f17db
**One small bug found.** It concerns tokens, and no roster was wrong or lost.

### Bug: a retried request for a token is done again, and ends a token that's in use
**Input,** as the admin on an empty database:
1. `POST /accounts` with `{"name": "ed", "role": "editor"}` and `Idempotency-Key: a1`. That's account 2.
2. `POST /accounts/2/token` under the key `t1`. Its token, A, signs in.
3. Send request 2 again, under `t1`.
4. `POST /accounts/2/token` under `t2`, for token C. Then send request 2 once more, as a delayed retry.
5. `POST /accounts/2/token` under `a1`.

**The right answer:** the retries in 3 and 4 change nothing, so A still works after 3, and C after 4. Request 5 gets 409. README.md says that a write that's retried with the same key "is done once". NOTES.md says that a different request under a used key "gets 409, whatever its route", and its only exception is a preview.

**What the program did:** each retry got 201 with a new token. A got 401 after 3, and C got 401 after 4, so a duplicate request locks out an editor who has just been given a token. Request 5 got 201 too.

A comment on the route shows that it ignores keys on purpose, and README.md also says that a token is in no reply but its first. So the owner may prefer this behavior, but neither document tells a client of it.

### What was tried
All of it went through the built server, on Postgres, and looks where the review below didn't.
- **Upgrades:** databases with a released edition and a draft, made by three earlier builds (e8bc1e6, ba71875 and d5e4fe0), with two new copies starting at once. Rosters and reports were the same afterward, and a stored admin token had ended.
- **A backup:** after `pg_dump` and `pg_restore`, an earlier window was undone exactly. The restored database refused 18 kinds of bad direct write.
- **A window of 10,000 moves, interrupted:** the client hung up, the database ended the session, and the server was sent SIGTERM, or frozen. Each time it was saved once, counting the retry, and its undo restored every row.
- **Other callers:** 60 stalled uploads and a reply that's never read held up no edit. Forty readers of the reports at once all got 200.
- **Age:** 25 editions of 20,000 players and 1,000 teams. The last was as quick as the first to copy, edit and report on.
- **Imports:** full-size leagues entered in different orders, after a discard, and with national sides added years later (10, below).
- **Size:** 800 teams of 50 formations with the longest names, most of which were entered by SQL. A window's 80 MB record was saved in 210 s and undone in 205 s. The copy took 77 s.
- **Input:** formations named like SQL's or a URL's own syntax, through a window and its undo. Searches beyond ASCII, malformed PATCH bodies, paths close to a discard's, spellings of `allow_unfinished`, and empty, long and expired keys.

### More known gaps, for the owner to decide
Each was seen. The numbers go on from the review below, whose gaps are still open.

10. **The players' report can be very slow just after a first import.** Import a trial league as 2027, discard it, start 2028, and at once import 12,000 players with their clubs. One page of `/changes/players` took 17 s, and then 19 s. Within a minute, once Postgres had refreshed its statistics, it took 0.04 s.
11. **The upgrade that README.md warns of can lose or repeat a retry,** for a day, if the old build's discards kept their keys. A lead renames a team under a key. After the upgrade, a discard and a new start, the retry gets 204, and the team keeps its old name. Also, retrying the request that added an account which has since had a token adds a second account.
12. **A retirement ignores its body.** `PUT /players/1/retirement` with `{"is_retired": false}` retires the player, with 200. Should a route that takes no body refuse one?

## 2027-01-09, of f215784
**No bug found.**

### What was tried
All of it went through the built server, on Postgres.
- **Input:** odd names for players, teams, accounts, windows and formations (blank, NUL, 100 emoji, quotes, `%`, dots). Nulls, repeated fields, huge numbers, and bad paging and searches.
- **Rules that meet:** 13,500 random edits, windows, undos and changes of duties, over 45 releases, with many equal ratings. A checker written for this review looked at every lineup and reply, each preview and undo, the three reports, and the released editions.
- **A stranger:** no token, a wrong one, and an editor's on each lead's route. Edits to a released edition.
- **A repeat:** retries after the team, account or window had gone, after a release, and ten at once.
- **Callers at once:** four editors and four readers on two copies, while the draft was discarded and restarted. No reply was a 5xx, and no team was read half changed.
- **A restart:** killing the server during a window of 10,000 moves saved nothing, and the retry saved it once.
- **Another program:** the database refused a `truncate`, an update to a released edition, and an update that began before the release and committed after it.
- **Size:** 26 teams at every limit. Then 800 and 1,600 teams with 50 formations each, and a window of 10,000 moves. Every request succeeded, though slowly (7, below).

### Known gaps, for the owner to decide
README.md or NOTES.md allows each of these. Each was seen, and could hurt a user.
1. **Removing a lead may not end their access.** Lead A gives lead B's account a new token and keeps it. After A is removed, that token still works, and the list of accounts shows nothing odd. Should a removal end the tokens that the account handed out?
2. **After a discard, an old player id can mean someone else.** Add Ivo (id 28), discard the draft, start it again, and add Teo (id 28). A late request to retire Ivo retires Teo, with 200. Should player ids never be used again, like those of teams and windows?
3. **A duty can't be set for a player who's benched in any formation.** With a 4-4-2 and a one-striker formation, giving the second striker the penalties gets 422 `not_in_lineup`. This is the open question in NOTES.md.
4. **An undo can reverse a later decision that matches the window's.** A window retires a player. An editor brings them back, and then retires them again. The undo gets 200, and they're back at their club. Should rule 13 count that as later work?
5. **A placeholder can play while real players could fill the lineup.** A starting right back can also play center back. Sign a second right back: they stay on the bench, and a placeholder stays at center back. Should a repair move a starter to avoid that?
6. **A repair's choice of duties sticks, and an editor's can be dropped.** A defender rated 45 who joins a lineup of placeholders first keeps all four duties after a striker rated 95 signs. Saving a formation with a placeholder as captain gets 200 with another captain, where setting duties gets 409 `placeholder`.
7. **A large window holds up other callers.** With 40 edits queued behind a 10 s window, reads waited 8 s. An edit that waits 30 s gets 503, and saves nothing. With 800 teams of 50 formations, saving a window took 78 s and undoing it 92 s. With 1,600, saving took 226 s of the 5 minutes allowed.
8. **Two kinds of retry get 409.** A large window's gets `already_done`, so a client that lost the reply can't get that list of repairs again. An import that reuses its keys in the next edition within a day gets `key_reused`.
9. **Another program can put a placeholder in two squads.** Signing its replacement, or disbanding the second team, then gets a bare 404.
