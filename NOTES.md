# Notes

## Open questions about the spec
None.

## Rules that must always hold
1. Every lineup has exactly eleven different players, all from its own squad, and exactly one of them is in goal. Its captain and duty takers are among them.
2. Nobody is put in a position that they can't play.
3. A club transfer leaves national selection alone.
4. A released edition never changes.
5. A hole goes to the best-rated reserve who can play there. A placeholder is marked as one, and plays only where no reserve can.
6. A repair leaves alone each starter who can stay.
7. The lead's reports miss no team that uses a placeholder, and no change from last year.
8. A player id never comes to mean somebody else.
9. A refused request changes nothing, and no write ignores its body.
10. For the day that its key lasts, a request is done once, or once in each draft if it's an edit. An edit never gets the reply of one made to a discarded draft.
11. A transfer window, or its undo, is saved whole or not at all, and the order of its moves makes no difference to any roster.
12. A preview changes nothing, and shows just what saving would do.
13. An undo restores exactly what its window changed, and never overwrites later work.
14. Setting duties changes no slot, no squad, no other team and no duty that wasn't named, and its reply shows all that it changed.
15. An editor's formation is saved with each duty that it names, or refused. One that's read and sent back unchanged is accepted.
16. An account has at most one token. Once its replacement has been answered, nothing more is saved with it. Once an account's removal has been answered, neither its token nor any that came from it signs in or saves anything.
17. The list of accounts shows every account that can sign in, and never a token or its hash.

## Other rules that a user would notice

### Lineups
- A reserve is any real member of the squad who isn't in that lineup. With several holes at once, as in a new formation, a versatile reserve takes the hole that nobody else can, even if they're the best for another.
- A repair only promotes reserves. So a signing or a new rating displaces no real starter, and a starting right back who could cover at center back stays put, even if a placeholder then plays there while a second right back is on the bench. To pick a lineup afresh, save the formation with no players named.
- A placeholder has one position and a rating of 40, and belongs to one team, whose formations share it. It can't be edited, moved or retired. A real player who can play there takes its slot as soon as they're a reserve, even if an editor named the placeholder.
- Reversing a move by another move doesn't reverse its repairs. A player who returns is a reserve, and whoever took their slot and duties keeps them. A placeholder that's needed again is a new one, so the teams' report shows one placeholder replacing another.
- An editor's formation is refused for the first of these: it hasn't exactly one goalkeeper; a slot names someone from another squad, out of position or a second time; it gives a duty to someone who's named in no slot; the team has too many formations; it names a placeholder for a duty that would go to anyone else, even another placeholder.

### Duties
- The duties belong to each formation. Those that are set for a whole team are saved with each formation that it has then, so a later one doesn't get them.
- An inherited duty stays when someone better signs. So the first real player to join a lineup of placeholders keeps the captaincy and the kicks. An editor may give the goalkeeper a kick.

### Windows and undos
- A window repairs its teams in order of id, which is also how new placeholders are numbered. Its signings compete with the reserves for the holes, and a full squad can sign as many as it loses.
- A move counts toward `moved_twice` and `move_count` even if it changes nothing, and toward `moved_twice` even if it's bad for another reason. A `team_id` of null gets 400, whatever the action. Windows may share a name, and a window's id is never used again, even in another draft.
- A preview reserves nothing. Any edit before the save can change the outcome, or the new placeholders' ids.
- An undo looks at how things stand, and not at the edits since. So a change that has been put back doesn't stop it, and nor does an edit to a player or a team that the window named but didn't change.

### Players, teams and editions
- A player has no nationality, so any national side may call them up. A move takes them out of their last team of that kind.
- Players and teams keep their ids from year to year. Real players are never deleted: a retired one stays in later editions, marked as retired, and a disbanded team's stay without that team.
- A name has 1 to 100 characters, and only an account's may be all spaces. A formation's has no slash or control character, and isn't `.` or `..`. A squad has at most 200 real players. A team starts with no formation, and has at most 50.
- There's one draft at a time, so "last year" never shifts under a report. Its year is later than the last edition's, though not always the next.
- The reports compare two editions, so they show where things stand, and not the edits that led there. The first edition is compared with an empty one. Slots are numbered from 0, and placeholders aren't in the players' report.

### Keys and bodies
- An `Idempotency-Key` belongs to the account that sent it, and is remembered for a day. Until then a different request under it gets 409, whatever its route or edition. Only a preview ignores its key.
- Only a discard frees a key sooner, whoever sent it. It leaves its own key, and those used for accounts, for tokens or in a released edition. So a retry of a window that has been undone gets the first reply, and saves nothing.
- An edit's edition is looked at first, then its body, and then its key. If the edition refuses it, a retry of one that's saved gets 409 `already_done`, and any other gets that refusal, even with a bad body. Otherwise a bad body gets 400, even under a used key. Only the fields of a player's `PATCH` are checked after the key.
- Where no body is taken, whitespace alone counts as one, and the content type doesn't matter.

### Accounts
- Replacing a token or removing an account waits for the writes that have begun with any token that it ends. A write that's too late gets 401. Those two kinds of request also take turns with each other, so one that's waiting holds up the rest.
- A lead may remove their own account. A removed account's edits stay, and so do the accounts that it added. Its id is never used again, and gets 404 as an unknown one does.
