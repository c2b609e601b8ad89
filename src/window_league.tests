// The league that the scenes about transfer windows start from, and their requests.
import json { Json }
import server/scenarios { Reply, TestClient }
import ./formation { PlannedDuties }
import ./helpers {
  add_team, lead, release_edition, save_formation, select, start_edition, transfer_to,
}
import ./player { Position }
import ./reports { TeamChange }
import ./samples { open_plan }

pub const rovers = 1
pub const united = 2
pub const norland = 3

pub const gus = 1
pub const ivo = 2
pub const jon = 3
pub const kit = 4
pub const leo = 5
pub const maxi = 6  // Max, since `max` is built in.
pub const ned = 7

// Leaves 2027 released, and 2028 as its untouched draft. Each team has the formation "Home", with
// placeholders wherever nobody is named.
pub fn set_up() {
  _ = start_edition(2027)
  _ = (add_team(2027, "Rovers", :club), add_team(2027, "United", :club))
  _ = add_team(2027, "Norland", :national)
  for (id, name, rating) in [
    (gus, "Gus", 70),
    (ivo, "Ivo", 84),
    (jon, "Jon", 75),
    (kit, "Kit", 60),
    (leo, "Leo", 80),
    (maxi, "Max", 72),
    (ned, "Ned", 65),
  ] {
    position: Position = if id == gus or id == ned { :goalkeeper } else { :striker }
    body = json.object().put("name", name).put("rating", rating).put("positions", [position])
    expect lead().post("/editions/2027/players", body.finish()).int_at("id") == id
  }

  for id in [gus, ivo, jon, kit] { _ = transfer_to(2027, id, rovers) }
  for id in [leo, maxi] { _ = transfer_to(2027, id, united) }
  for id in [ivo, leo] { _ = select(2027, id, norland) }
  for (team_id, first, second) in [(rovers, ivo, jon), (united, leo, maxi), (norland, ivo, leo)] {
    var plan = open_plan()
    (plan.slots[9].player_id, plan.slots[10].player_id) = (first, second)
    plan.duties = PlannedDuties {
      captain: first,
      penalties: first,
      free_kicks: first,
      corners: first,
    }

    expect save_formation(2027, team_id, "Home", plan).status() == 200
  }

  expect release_edition(2027).status() == 200 and start_edition(2028).status() == 201
}

// Unlike the server's, this can have a team where it mustn't.
pub data Ask { player_id: Int, action: Text, team_id: Int? }
pub Ask is Json

pub fn ask(action: Str, player_id: Int, team_id: Int? = none) -> Ask {
  Ask { player_id, action, team_id }
}

pub fn the_swap() -> List<Ask> { [ask("transfer", ivo, united), ask("transfer", leo, rovers)] }

pub fn five_moves() -> List<Ask> {
  [
    ask("retire", gus),
    ask("retire", ivo),
    ask("call_up", jon, norland),
    ask("leave_club", maxi),
    ask("transfer", ned, united),
  ]
}

pub fn window_of(asks: [Ask], name: Str = "Summer") -> Text {
  json.object().put("name", name).put("moves", asks).finish()
}

pub fn save_window(asks: [Ask], client: TestClient = lead()) -> Reply {
  client.post("/editions/2028/windows", window_of(asks))
}

pub fn undo_window(id: Int) -> Reply { lead().delete("/editions/2028/windows/{id}") }

pub data Listed { id: Int, name: Text, move_count: Int }
pub Listed is Json

pub fn windows_of(year: Int) -> List<Listed> {
  reports.all_pages<Listed>("/editions/{year}/windows")
}

pub fn preview_window(asks: [Ask], client: TestClient = lead()) -> Reply {
  client.post("/editions/2028/windows/preview", window_of(asks))
}

data Outcome is Json { teams: List<TeamChange> }

pub fn teams_in(reply: Reply) -> List<TeamChange> { json.decode<Outcome>(reply.body).teams }

pub fn profile(id: Int) -> Reply { lead().get("/editions/2028/players/{id}") }

pub fn has_no_changes() -> Bool {
  ["players", "teams"].all(
    report => lead().get("/editions/2028/changes/{report}").int_at("items.size") == 0
  )
}
