// A player's id never comes to mean somebody else.
import keys
import server/scenarios
import ./helpers {
  add_player, add_team, discard_edition, is_refused, lead, lineup_of, listed, release_edition,
  save_formation, start_edition, transfer_to, with_server,
}
import ./samples { open_plan }
import ./window_requests { ask, window_of }

with scenarios, Keys, keys.KeyChecks = helpers.fake_keys()

fn restart_server() {
  scenarios.kill()
  scenarios.start([])
}

test "a late request about a discarded draft's player finds nobody" {
  with_server(() => {
    expect start_edition(2027).status() == 201 and add_player(2027, 84, [:striker]) == 1
    discard_edition(2027)
    restart_server()
    _ = start_edition(2027)
    teo = add_player(2027, 60, [:striker])

    expect lead().put("/editions/2027/players/1/retirement", "").status() == 404
    expect teo > 1 and lead().get("/editions/2027/players/1").status() == 404
    refusal = lead().post("/editions/2027/windows", window_of([ask("retire", 1)]))
    expect is_refused(refusal, 422, "bad_moves")
    expect refusal.text_at("problems.0.code") == "no_such_player"
    expect lead().get("/editions/2027/players/{teo}").json_at("is_retired") == "false"
  })
}

test "a copy keeps its players' ids, and numbers a new placeholder after a discarded draft's" {
  with_server(() => {
    _ = start_edition(2027)
    (rovers, gus) = (add_team(2027, "Rovers", :club), add_player(2027, 70, [:goalkeeper]))
    _ = (transfer_to(2027, gus, rovers), save_formation(2027, rovers, "Home", open_plan()))
    expect lineup_of(2027, rovers, "Home") == List.filled_by(11, at => at + 1)
    _ = (release_edition(2027), start_edition(2028))
    expect lead().put("/editions/2028/players/1/retirement", "").int_at("teams.0.joined.0.id") == 12
    expect add_player(2028, 84, [:striker]) == 13
    discard_edition(2028)

    expect start_edition(2029).status() == 201 and lineup_of(2029, rovers, "Home")[0] == gus
    stand_ins = ["windows/preview", "windows/preview", "windows"].map(path => {
      reply = lead().post("/editions/2029/{path}", window_of([ask("retire", gus)]))
      reply.int_at("teams.0.joined.0.id")
    })

    expect stand_ins == [14, 14, 14]
    for id in [12, 13] {
      expect lead().get("/editions/2029/players/{id}").status() == 404
    }
  })
}

// ## Any order of requests
// Most of these can number a player or a placeholder, or delete the one with the highest id.

type Step =
  | sign_goalkeeper
  | save_formation
  | remove_formation
  | retire
  | save_window
  | undo_window
  | discard
  | release
  | restart_server

// There's always a draft, which has the club 1. `signed` is the latest goalkeeper, who may be gone.
data League { year: Int = 2028, signed: Int = 0, window: Int = 0 }

fn League.start_next(edit self) {
  @year += 1
  expect start_edition(@year).status() == 201
}

// A request may be refused, as when there's nothing to remove or undo.
fn League.play(edit self, step: Step) {
  path = "/editions/{@year}"
  match step {
    :sign_goalkeeper => {
      @signed = add_player(@year, 70, [:goalkeeper])
      expect transfer_to(@year, @signed, 1).status() == 200
    }
    :save_formation => expect save_formation(@year, 1, "Home", open_plan()).status() == 200
    :remove_formation => _ = lead().delete("{path}/teams/1/formations/Home")
    :retire => _ = lead().put("{path}/players/{@signed}/retirement", "")
    :save_window => {
      reply = lead().post("{path}/windows", window_of([ask("retire", @signed)]))
      if reply.status() == 201 { @window = reply.int_at("id") }
    }
    :undo_window => _ = lead().delete("{path}/windows/{@window}")
    :discard => {
      discard_edition(@year)
      @start_next()
    }
    :release => {
      expect release_edition(@year).status() == 200
      @start_next()
    }
    :restart_server => restart_server()
  }
}

fn play(steps: [Step]) {
  _ = (start_edition(2027), add_team(2027, "Rovers", :club), release_edition(2027))
  _ = start_edition(2028)
  var league = League {}, highest = 0, released = List<Int>()
  for step in steps {
    before = listed<Int>("/editions/{league.year}/players", "id")
    league.play(step)
    after = listed<Int>("/editions/{league.year}/players", "id")
    if step == :release { released = before }
    if step is :discard | :release {
      expect after == released
    } else {
      // An undo brings back placeholders that were saved before, and any other arrival is new.
      expect after.all(id => before.has(id) or (id > highest) == (step != :undo_window))
    }

    highest = max(highest, after.max() else 0)
  }
}

test "each new player or placeholder has a higher id than any that was ever saved" (
  steps: [Step; 24],
) {
  set_time_limit(5m)
  with_server(() => play(steps))
}
