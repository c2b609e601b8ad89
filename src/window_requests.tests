// The requests about transfer windows that the scenes send, to the draft of 2028.
import json { Json }
import server/scenarios { Reply, TestClient }
import ./helpers { lead }
import ./reports

// Unlike the server's, this can have a team where it mustn't.
pub data Ask { player_id: Int, action: Text, team_id: Int? }
pub Ask is Json

pub fn ask(action: Str, player_id: Int, team_id: Int? = none) -> Ask {
  Ask { player_id, action, team_id }
}

pub fn window_of(asks: [Ask], name: Str = "Summer") -> Text {
  json.object().put("name", name).put("moves", asks).finish()
}

pub fn save_window(asks: [Ask], client: TestClient = lead()) -> Reply {
  client.post("/editions/2028/windows", window_of(asks))
}

pub fn undo_window(id: Int) -> Reply { lead().delete("/editions/2028/windows/{id}") }

pub fn preview_window(asks: [Ask], client: TestClient = lead()) -> Reply {
  client.post("/editions/2028/windows/preview", window_of(asks))
}

pub data Listed { id: Int, name: Text, move_count: Int }
pub Listed is Json

pub fn windows_of(year: Int) -> List<Listed> {
  reports.all_pages<Listed>("/editions/{year}/windows")
}
