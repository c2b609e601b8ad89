// The league that the scenes about windows and duties start from. Each name has one id in both.
import json
import server/scenarios { Reply }
import ./formation { PlannedDuties }
import ./helpers {
  add_team, call_up_to, lead, release_edition, save_formation, start_edition, transfer_to,
}
import ./player { Position }
import ./samples { four_three_three, open_plan }
import ./window_requests { Ask, ask }

pub const rovers = 1
pub const united = 2
pub const norland = 3

pub const gus = 1
pub const ivo = 2
pub const jon = 3
pub const kit = 4
pub const leo = 5
pub const maxi = 6  // Max, since `max` is built in.
pub const ned = 7

// Only `set_up_for_duties` adds these two.
pub const dan = 8
pub const wes = 9

fn add_named(id: Int, name: Str, position: Position, rating: Int) {
  body = json.object().put("name", name).put("rating", rating).put("positions", [position])
  expect lead().post("/editions/2027/players", body.finish()).int_at("id") == id
}

// Adds the teams and the players to 2027, where `pick_teams` gives them squads and formations.
// Leaves that released, and 2028 as its untouched draft.
fn set_up(pick_teams: fn()) {
  _ = start_edition(2027)
  _ = (add_team(2027, "Rovers", :club), add_team(2027, "United", :club))
  _ = add_team(2027, "Norland", :national)
  add_named(gus, "Gus", :goalkeeper, 70)
  add_named(ivo, "Ivo", :striker, 84)
  add_named(jon, "Jon", :striker, 75)
  add_named(kit, "Kit", :striker, 60)
  add_named(leo, "Leo", :striker, 80)
  add_named(maxi, "Max", :striker, 72)
  add_named(ned, "Ned", :goalkeeper, 65)

  pick_teams()
  expect release_edition(2027).status() == 200 and start_edition(2028).status() == 201
}

// Each team has the formation "Home", with placeholders wherever nobody is named.
pub fn set_up_for_windows() {
  set_up(() => {
    for id in [gus, ivo, jon, kit] { _ = transfer_to(2027, id, rovers) }
    for id in [leo, maxi] { _ = transfer_to(2027, id, united) }
    for id in [ivo, leo] { _ = call_up_to(2027, id, norland) }
    for (team_id, first, second) in [(rovers, ivo, jon), (united, leo, maxi), (norland, ivo, leo)] {
      var plan = open_plan()
      (plan.slots[9].player_id, plan.slots[10].player_id) = (first, second)
      plan.duties = PlannedDuties {
        captain: first,
        penalties: first,
        free_kicks: first,
        corners: first,
      }

      expect save_formation(2027, team_id, "Home", plan).status() == 200
    }
  })
}

// Each player who has a team starts in all of its formations, and Dan has every duty. United have
// no formation.
pub fn set_up_for_duties() {
  set_up(() => {
    add_named(dan, "Dan", :center_back, 88)
    add_named(wes, "Wes", :left_wing, 75)
    for id in [gus, dan, ivo, wes] { _ = transfer_to(2027, id, rovers) }
    _ = transfer_to(2027, leo, united)
    for id in [dan, ivo] { _ = call_up_to(2027, id, norland) }
    for id in [rovers, norland] { _ = save_formation(2027, id, "4-4-2", open_plan()) }
    _ = save_formation(2027, rovers, "4-3-3", four_three_three())
  })
}

pub fn the_swap() -> List<Ask> { [ask("transfer", ivo, united), ask("transfer", leo, rovers)] }

pub fn five_moves() -> List<Ask> {
  [
    ask("retire", gus),
    ask("retire", ivo),
    ask("call_up", jon, norland),
    ask("leave_club", maxi),
    ask("transfer", ned, united),
  ]
}

pub fn profile(id: Int) -> Reply { lead().get("/editions/2028/players/{id}") }

pub fn has_no_changes() -> Bool {
  ["players", "teams"].all(
    report => lead().get("/editions/2028/changes/{report}").int_at("items.size") == 0
  )
}
