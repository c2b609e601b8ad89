# Notes

## Open questions about the spec
None.

## Rules that must always hold
1. Every lineup has exactly eleven different players, all from its own squad, and exactly one of them is in goal.
2. Nobody is put in a position that they can't play.
3. A club transfer leaves national selection alone.
4. A released edition never changes.
5. A hole goes to the best-rated reserve who can play there. A placeholder is marked as one, and plays only where no reserve can.
6. A repair leaves alone each starter who can stay, and every captain and duty taker is in the lineup.
7. The lead's reports miss no team that uses a placeholder, and no change from last year.
8. An account has at most one token. Once its replacement has been answered, nothing more is saved with it. Once an account's removal has been answered, neither its token nor any that came from it signs in or saves anything.
9. An edit never gets the reply of one made to a discarded draft, and a retry is never saved twice in one draft, for the day that its key lasts.
10. The list of accounts shows every account that can sign in, and never a token or its hash.
11. A transfer window, or its undo, is saved whole or not at all, and the order of its moves makes no difference to any roster.
12. A preview changes nothing, and shows just what saving would do.
13. An undo restores exactly what its window changed, and never overwrites later work.
14. Setting duties changes no slot, no squad, no other team and no duty that wasn't named.
15. A refused request to set duties saves nothing, and an accepted one's reply shows all that it changed.
16. A player id never comes to mean somebody else.
17. A request for a token is done once, for the day that its key lasts.
18. A refused request changes nothing, and no write ignores its body.
19. An editor's formation is saved with each duty that it names, or refused. One that's read and sent back unchanged is accepted.

## Other rules that a user would notice
- The sport is football, so a lineup has eleven slots, of which one is the goalkeeper's.
- The captaincy and the duties belong to each formation, so that whoever takes a penalty is on the pitch.
- A repair moves no starter, and only promotes reserves. So a starting right back who could cover at center back stays put, and a placeholder plays there while a second right back is on the bench. Saving the formation afresh mends that.
- Reversing a move by another move doesn't reverse its repairs, as undoing a window does. A player who returns is a reserve, and whoever took their slot and duties keeps them. A placeholder that's needed again is a new one, so the teams' report shows one placeholder replacing another.
- In a window, all the squads change first, and then each team that changed is repaired once, in order of id, which is also how new placeholders are numbered. So signings compete with reserves for the holes, and a full squad can sign as many as it loses.
- A window's move counts toward `moved_twice` and `move_count` even if it changes nothing, and toward `moved_twice` even if it's bad for another reason. A `team_id` of null gets 400, whatever the action. Windows may share a name.
- An undo looks at how things stand, and not at the edits since. So a change that has been put back doesn't stop it, and nor does an edit to a player or a team that the window named but didn't change.
- An undo frees no id and no key: a retry of the window that it undid gets the first reply, and saves nothing. A window's id is never used again, even in another draft.
- A preview ignores its `Idempotency-Key`, and reserves nothing. Any edit before the save can change the outcome, or the new placeholders' ids.
- An inherited duty stays when someone better signs. So the first real player to join a lineup of placeholders keeps the captaincy and the kicks.
- A reserve is any real member of the squad who isn't in that lineup. Equal ratings go to the player who was entered first.
- With several holes at once, as in a new formation, a versatile reserve takes the hole that nobody else can, even if they're the best for another.
- A signing or a new rating displaces no real starter. To pick a lineup afresh, save the formation with no players named.
- A real player who can play a placeholder's position takes its slot as soon as they're a reserve, even if an editor named the placeholder.
- A placeholder has one position and a rating of 40, and belongs to one team, whose formations share it. It can't be edited, moved or retired, and is deleted when no lineup uses it.
- A vacant captaincy goes to the best-rated real starter, and a vacant kick to the best-rated real outfielder, with ties to the first entered. A placeholder has a duty only if there's no such player. An editor may give the goalkeeper a kick.
- An editor's formation is refused if it names someone twice, out of position or from another squad, or gives a duty to someone who's named in no slot. After those refusals and the limit on formations, it gets 409 `placeholder` if it names a placeholder for a duty that would go to anyone else, even another placeholder.
- Duties that are set for a whole team are saved with each formation that it has, and nowhere else. So a later formation doesn't get them, and they stop an undo as any change to a formation does.
- If a request to set duties names a squad member who doesn't start in every formation, all of it gets 422 `not_in_lineup`. Setting the duty only where they start would quietly leave the team with several captains.
- In a request to set duties, `not_in_lineup` comes last: any id that's outside the squad or is a placeholder's decides first, whichever duty it's for.
- A player has no nationality, so any national side may call them up. A move takes them out of their last team of that kind.
- A new team has no formation. Real players are never deleted: a retired one stays in later editions, marked as retired, and a disbanded team's stay without that team.
- Players and teams keep their ids from year to year.
- An `Idempotency-Key` belongs to the account that sent it, and is remembered for a day. Until then a retry gets the first reply, unless that had a token or was too large to keep, and a different request under that key gets 409, whatever its route. An edit's edition is looked at first: if that refuses it, a retry of one that's saved gets 409 `already_done`, and any other gets the refusal.
- A bad body, including one where none is taken, gets its 400 after an edit's edition has been looked at, and before the request's key is. So an edit of a released edition still gets 409, but a bad body under a used key gets 400. Whitespace alone is a body, and the content type doesn't matter.
- A discard frees the keys of the request that started the draft and of every edit to it, whoever sent them. Its own key stays, and so do those used for accounts and their tokens.
- A key that was used in a released edition isn't freed, so in the next it's refused with 409 until its day is over.
- There's one draft at a time, so "last year" never shifts under a report. Its year is later than the last edition's, though not always the next.
- A release with placeholders needs the lead's say-so, since it can't be undone.
- The reports compare two editions, so they show where things stand, and not the edits that led there. The first edition is compared with an empty one. Slots are numbered from 0, and placeholders appear only in the teams' report.
- Replacing a token or removing an account waits for the writes that have begun with any token that it ends. A write that's too late gets 401. Those two kinds of request also take turns with each other, so one that's waiting holds up the rest.
- A lead may remove any account but account 1, even their own. Its edits stay, and so do the accounts that it added. Its id is never used again, and gets 404 as an unknown one does.
- A name has 1 to 100 characters, and a formation's has no slash or control character, and isn't `.` or `..`. A squad has at most 200 real players, and a team at most 50 formations.
