# Next Season's Game Rosters

This is an HTTP service that keeps a football game's rosters in Postgres. Each year's edition starts as a copy of the last. Editors enter transfers and retirements, and the service repairs every formation that they affect. It promotes reserves by position and rating, creates a marked placeholder where nobody can play, and hands on the captaincy and the kicks. The release lead then reads which teams still use placeholders and what has changed since last year, and releases the edition for good.

SPEC.md is the owner's brief, and NOTES.md has the rules that must always hold and the choices that the brief left open.

## Running it
You need Stet and Postgres 14 or later, and the examples need bash and curl 7.82 or later. This builds the server, starts it and waits for it:

    stet build
    export ADMIN_TOKEN=$(openssl rand -hex 16)   # the first release lead's token
    kit/bin/with-database tmp/main 2> server.log &
    until curl -fs -o /dev/null 127.0.0.1:8080/healthz; do sleep 1; done

It uses a development database, unless `DATABASE_URL` names another. It listens on 127.0.0.1:8080, unless `HOST` and `PORT` say otherwise. Several copies can share a database.

## From last year's edition to a release
Run these in order, in the same shell. Their ids assume that the database starts empty. `api` prints each reply, and then its status.

    api() { curl -s -w ' %{http_code}\n' -X "$1" "127.0.0.1:8080$2" -H "Authorization: Bearer $ADMIN_TOKEN" ${3:+--json "$3"}; }

**1. Enter last year's edition,** which you only do once. Harbour Rovers (team 1) have twelve players, and United (team 2) have none yet.

    api POST /editions '{"year": 2027}'
    api POST /editions/2027/teams '{"name": "Harbour Rovers", "kind": "club"}'
    api POST /editions/2027/teams '{"name": "United", "kind": "club"}'
    sign() {  # the id that the player will get, and their name, position and rating
      api POST /editions/2027/players '{"name": "'$2'", "positions": ["'$3'"], "rating": '$4'}'
      api PUT /editions/2027/players/$1/club '{"team_id": 1}'
    }
    sign 1 Gus goalkeeper 70;        sign 2 Abe right_back 66;        sign 3 Ben center_back 71
    sign 4 Cal center_back 68;       sign 5 Dan left_back 65;         sign 6 Eli right_wing 72
    sign 7 Fin central_midfield 74;  sign 8 Hal central_midfield 69;  sign 9 Wes left_wing 73
    sign 10 Ivo striker 84;          sign 11 Jon striker 75;          sign 12 Kit striker 60
    api PUT /editions/2027/teams/1/formations/4-4-2 '{"slots": [{"position": "goalkeeper"},
      {"position": "right_back"}, {"position": "center_back"}, {"position": "center_back"},
      {"position": "left_back"}, {"position": "right_wing"}, {"position": "central_midfield"},
      {"position": "central_midfield"}, {"position": "left_wing"},
      {"position": "striker", "player_id": 10}, {"position": "striker"}], "duties": {"captain": 10}}'
    api POST '/editions/2027/release?allow_unfinished=true'

The formation names only Ivo, so the service picks the rest. Its reply has Ivo (10) and Jon (11) as the strikers, and Ivo with all four duties. Kit (12) is the reserve.

**2. Start this year's edition, and enter its moves.** Ivo goes to United, and Gus retires.

    api POST /editions '{"year": 2028}'
    api PUT /editions/2028/players/10/club '{"team_id": 2}'
    api PUT /editions/2028/players/1/retirement

Each move replies with its repairs, under `teams`. In the transfer's, Rovers' slot 9 has Ivo `before` and the promoted reserve Kit `after`, and all four `duties` pass to Jon, who is now the best starter. In the retirement's, no reserve can play in goal, so slot 0 goes to "Placeholder goalkeeper" (13), with `"is_placeholder":true`.

**3. Read the two lists:** the teams that aren't finished, and the changes since last year.

    api GET /editions/2028/placeholders
    api GET /editions/2028/changes/players
    api GET /editions/2028/changes/teams

The first has Rovers, with placeholder 13, and United, with `"has_formation":false`. Of the players, Gus has `"what":["retirement","club"]` and Ivo has `"what":["club"]`. Each team's entry shows who `joined` and `left`, and each slot and duty that differs from 2027.

**4. Release it.**

    api POST /editions/2028/release
    api POST '/editions/2028/release?allow_unfinished=true'

The first request gets 409 `unfinished`, because that list isn't empty. The second gets 200 with a `released_at`, and from then on any edit of 2028 gets 409 `released`. The examples further down use the next draft:

    api POST /editions '{"year": 2029}'

## The API
Every request but `GET /healthz` needs a bearer token. An error is `{"error"}`, with a `code` if a rule refused the request. A list comes as `{"items", "next"}`: pass `next` as `?after=` for the following page, and `?limit=` for shorter ones. A write that takes no body, which includes every `DELETE`, answers 400 if it's sent any but `{}`.

A write that's retried with the same `Idempotency-Key` header is done once, unless its draft has been discarded since, which makes the key new. The retry gets the first reply, or 409 `already_done` if that had a token or was over 1 MiB (1,048,576 bytes), as a large window's can be.

| For leads only | |
|-|-|
| `GET /accounts` | Each account's `id`, `name`, `role` and `has_token` |
| `POST /accounts` | `{name, role}`, where the role is `editor` or `lead` |
| `DELETE /accounts/:id` | Removes the account, and ends its token and every token that came from it (see Tokens). It refuses account 1 |
| `POST /accounts/:id/token` | Gives the account a new token, and ends its last. It refuses account 1, whose token is `ADMIN_TOKEN`. To end that, change the setting and restart each copy |
| `POST /editions` | `{year}`. Starts a draft, as a copy of the latest edition |
| `POST /editions/:year/release` | If any team is on the placeholder list, it needs `?allow_unfinished=true` |
| `DELETE /editions/:year` | Discards a draft, and frees the keys of its start and its edits |

Editors and leads can read `GET /editions` and `GET /editions/:year`, and use the routes below. Those marked † reply with the repairs that they made.

| Under `/editions/:year` | |
|-|-|
| `GET /players`, `GET /players/:id` | The list takes `?position=`, and `?name=` for any part of a name, in either case |
| `POST /players`, `PATCH /players/:id` † | `{name, positions, rating}`. Only the PATCH makes repairs |
| `PUT`, `DELETE /players/:id/club` † | `{team_id}` transfers the player, and DELETE leaves them without a club |
| `PUT`, `DELETE /players/:id/national-side` † | The same, for national selection |
| `PUT /players/:id/retirement` † | Takes the player out of both squads. DELETE brings them back, with no team |
| `POST /windows` † | `{name, moves}`. Makes the moves together, and answers 201 with `{id, teams}` |
| `POST /windows/preview` † | The same body. Shows the `teams` or the refusal that saving would give, and saves nothing |
| `GET /windows` | Each window's `id`, `name` and `move_count` |
| `DELETE /windows/:id` † | Undoes the window, and takes it off the list |
| `GET /teams`, `GET /teams/:id` | The list takes `?kind=`. One team comes with its squad and formations |
| `POST /teams` | `{name, kind}`, where the kind is `club` or `national` |
| `PATCH`, `DELETE /teams/:id` | `{name}` renames the team, and DELETE disbands it |
| `PUT`, `DELETE /teams/:id/formations/:name` | `{slots, duties}`, as in the example. Any player or duty that's left out is chosen for you. A placeholder that's named for a duty gets 409 `placeholder`, unless it would be chosen anyway |
| `PATCH /teams/:id/duties` † | One or more duties, each with a player's id. Sets them in all of the team's formations |
| `GET /placeholders` | The teams that use placeholders or have no formation |
| `GET /changes/players`, `GET /changes/teams` | What differs from the previous edition |

A rating is 1 to 99. The positions are those in the example, `defensive_midfield` and `attacking_midfield`. The duties are `captain`, `penalties`, `free_kicks` and `corners`.

A new player or placeholder gets a higher id than any that was saved before, in any edition or discarded draft. A preview uses up none, and an undo restores its placeholders' own.

### Tokens
A token is shown only once. A retry under the same `Idempotency-Key` changes nothing, and gets 409 `already_done`, so if you lost the reply, ask again under a new key. With no key, each request gives a new token.

Removing an account also ends every token that it handed out, every token handed out using one of those, and so on, even if a token in between has since been replaced. Their accounts stay, with `has_token` false, and can be given new tokens. Replacing a token ends just that one.

### Setting duties
This makes Ben the captain of Rovers and gives Kit their penalties, both in place of Jon:

    api PATCH /editions/2029/teams/1/duties '{"captain": 3, "penalties": 12}'

The other duties stay as they are, and no slot changes. `teams` has the team, with just the formations and duties that changed, or is empty.

A team with no formation gets 409 `no_formation`. An id that isn't in the squad gets 422 `not_in_squad`, and a placeholder's gets 409 `placeholder`, with the first deciding, in the order of the duties above. Otherwise a player who doesn't start in every formation gets 422 `not_in_lineup`, since a duty needs a slot. Save the other formations with that player in them first, or set the duty by saving just those that they start in.

### Transfer windows
A window makes many moves together, and can be previewed and undone. In this one Ivo and Jon swap clubs:

    swap='{"name": "Summer", "moves": [{"player_id": 10, "action": "transfer", "team_id": 1},
      {"player_id": 11, "action": "transfer", "team_id": 2}]}'
    api POST /editions/2029/windows/preview "$swap"
    api POST /editions/2029/windows "$swap"
    api DELETE /editions/2029/windows/1

The first two replies have the same `teams`, in which Ivo takes Jon's slot and duties. The third is the undo, which gives them back.

A window has 1 to 10,000 moves, in a body of up to 4 MiB. The action is `transfer` or `call_up`, with a `team_id`, or else `leave_club`, `leave_national_side` or `retire`, with none. All the squads change first, and then each team is repaired once, so the order of the moves doesn't matter. `teams` has just those that changed, by id.

Bad moves get 422 `bad_moves`, whose `problems` has a `{move, code}` for each, numbered from 0. The code is the first that applies of `no_such_player`, `placeholder`, `no_such_team`, `retired` (a retired player would join a team) and `moved_twice` (a player may have one club move and one national move, or one retirement alone). Otherwise a squad that would end with over 200 real players gets 409 `squad_full`.

An undo gives the window's players back their teams, brings back those it retired, and restores each changed team's squad, slots, duties and placeholders. It gets 409 `changed_since` unless those teams' squads, members' positions and formations, and those players' teams, retirement and positions, are as the window left them. Names and ratings don't count, and stay as they are. So windows can be undone from the latest back.

## What's proved, and what's only tested
**It's proved** that whenever an edit saves a team, each lineup has eleven different players from its squad, in positions that they can play. It's also proved that a repair passes over no better reserve, gives each vacant duty to the best starter who may have it, and leaves the other starters alone. So are the checks of a window's moves and of a team's duties, and which routes need a sign-in or a lead.

**It's only tested** that a new edition is an exact copy, that the lead's lists are complete, and that retries, tokens, races and crashes are handled as they should be. A proof can't see what a SQL statement does. So even where a rule is proved, it's only tested that the right rows are read and written back, and that the route applies the rule and sends the right reply.

A few rules are also checked as the server runs. For one, Postgres itself refuses any change to a released edition.

### Proved
Lineups and repairs:
- Whenever an edit saves a team, each lineup has eleven different players from its squad, each able to play their position and exactly one in goal. The captain and the duty takers are among them.
- No placeholder plays where a real reserve could, is captain beside a real starter, or takes a kick beside a real outfielder.
- Whoever fills a hole is rated above every reserve who could play there and is left out. Ties go to the first entered.
- A vacant captaincy goes to the best-rated real starter, and a vacant kick to the best-rated real outfielder, with the same rule for ties. The goalkeeper never inherits a kick.
- A repair keeps the same formations in the same shapes, each starter who can stay, and the duties of the real players in the lineup. A placeholder gives up its slot only to a real player.
- A repair adds, removes and changes no real player, and leaves no placeholder that isn't in a lineup.

Who may change what:
- Every route but `GET /healthz` needs a sign-in. Those that manage accounts, or start, release or discard an edition, need a lead's role.
- A route sends no write until its transaction has checked its token again, unless Postgres has said that the transaction is read-only.
- Outside a window, a club move saves only teams that were looked up as clubs, and likewise for national sides.
- Saving a team writes only through that team's and year's part of each table, apart from the counter of player ids.
- Starting an edition takes the new draft's lock, as an edit does.

Windows and undos:
- `problems` lists just the bad moves, in order, each with the first code that applies.
- A window works out each player's club, national side and retirement just as their moves say, whatever the order, and keeps any that no move changes.
- A preview writes nothing. A window or an undo writes nothing until all of it has been worked out without a refusal.
- An undo finds a player or a team unchanged just if they match what the window recorded.

Duties and formations:
- The check of a well-formed request to set duties refuses it just if the team has no formation, or someone who's named isn't a real member of the squad who starts in every formation. The reason is the first that applies, in the order under "Setting duties".
- Before the repair that follows, each named duty has gone to its player in every formation, and nothing else about the team has changed. No other team is saved.
- An editor's formation is put in the team only with each duty that it names given to that player, real or placeholder.

Reports:
- A changed team's entry shows any new name, and just the players, formations, slots and duties that differ, as they were and as they are. Each player has their own name, and is marked if they're a placeholder.
- A player who differs from last year in any way has something in `what`.
- A team on the placeholder list shows all of its placeholders, each with just the formations that use it.

### Checked as it runs
A failed check fails the request.
- **Each repair** checks that its lineups have eleven slots and one goalkeeper, and that the next player id is free.
- **Each undo** checks that the teams that it's about to save have the members, positions and formations from before the window.
- **The database** checks these at every commit, whichever program writes, unless that turns the rules off:
  - Nothing of a released edition is added, changed or deleted.
  - Each lineup has eleven different players from its squad, who can play there and who hold its duties, and exactly one is in goal.
  - A player has at most one club and one national side, and a retired player has neither.
  - The admin's account has no token but `ADMIN_TOKEN`.

The database doesn't stop another program from putting a placeholder in two squads. No route does that, and afterward an edit that would drop the placeholder gets 404.

### Only tested
Random seasons with every kind of edit are compared with a plain model, and so are the lead's lists after each step. The last column says what else is tried.

| What | It's only tested that | Tried with |
|-|-|-|
| Repairs | An edit repairs every team that it affects. Several holes at once get as many real players as possible, with the highest total rating | Every choice of reserves |
| Edits | A valid edit is accepted, a team's kind is looked up correctly, and the SQL for a team's rows reaches no others | Editors who work at the same time |
| Editions | A new edition is an exact copy, and no player id is given out twice | Random orders of edits, discards, releases and restarts |
| Windows | What was worked out is carried out, so that a club move leaves the national sides alone. A preview shows what saving does, and the order of the moves changes no lineup | Windows that are sent at once |
| Undos | The record is right, a disbanded team is noticed, and an undo restores what its window changed and nothing else | Each kind of later work |
| Duties | The repair that follows changes nothing, a refusal saves nothing, and the reply shows all that changed | Random comings and goings |
| Formations | The right ones are refused, in the right order. One that's sent back unchanged is accepted, and the repair keeps a placeholder's named duty | Each refusal in turn |
| Reports | They list the right teams and players, and the rest of each entry is right, including the words in `what` and the teams that were added or removed | Each kind of change by itself |
| Failures | A transfer, a retirement, a change of positions, a copy, a window, an undo or a setting of duties is saved whole or not at all | A crash at each point of the first three. Other crashes and faults, such as lost replies, are only sampled |
| Retries | A retry is saved once in each draft, a request for a token is done once, and a discard frees just its own draft's keys | Every route that writes, and random orders of requests |
| Bodies | No write ignores its body | Every route that writes |
| Signing in | A token finds its account and role, and an editor doesn't pass for a lead. A token that has ended is refused, and a good one can't end until its write is committed | Every route that writes |
| Accounts | A removal ends just the tokens that came from the account. The list is complete, and a token is in no row, no line of the log and no reply but its first | Random orders of requests, and removals that race edits and requests for tokens |

## Size and speed
test/season.py plays a season on two copies of the built server, and slow/full_size.sh does so with 20,000 players and 800 teams. At that size, starting an edition took about 4 s, discarding one 4 s, and every other request but a window's under 0.5 s. On a slower machine, those were 10 s, 8 s and under 1 s. A window of 10,000 moves that changed all the teams took 1 s to preview and 10 s to save or undo, and its reply had 13 MB. One that changed 20,000 teams took 8 s and 35 s, and 400 MB of memory. With 50 formations in each of 1,600 teams, saving one took 226 s of the 5 minutes that it's allowed.

Edits take turns with a window, its preview and its undo, and one that has waited 30 s gets 503. Reads can wait while many edits are queued behind one of those or a discard, since each of those edits holds one of the server's connections to the database. Just after a large first import, a page of `/changes/players` has taken 19 s, until Postgres refreshed its statistics a minute later.

## Upgrading
A new build migrates the database when it starts. Three things depend on the build that you're leaving, and in the first two cases you should stop its copies first.

- **If it didn't record who handed out each token,** those tokens count as handed out by the admin, so replace any that you doubt. Its copies would neither keep that record nor follow it.
- **If its discards kept their keys,** it didn't record what each `Idempotency-Key` was for. So its last day's keys all go with the open draft, or at once if there's none. Two kinds stay for the rest of their day: one that added an account which has had no token yet, and any of a lead's that got 204. That may be a discard's, but if it's an edit's, a retry in a new draft still gets its old reply.
- **If it gave out a discarded draft's player ids again,** the ids of drafts that it discarded may come up once more.

After upgrading Stet itself, run the tests in src/retries.tests. A discard frees its keys through a trigger on the library's own table of them.
