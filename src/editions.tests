import keys
import tasks
import server/scenarios
import ./helpers { add_editor, lead, start_edition, with_server }

with scenarios, Keys, keys.KeyChecks = helpers.fake_keys()

test "a lead starts an edition, and there's one draft at a time" {
  with_server(() => {
    expect add_editor("ann").post("/editions", `{"year":2027}`).status() == 403
    expect start_edition(0).status() == 400
    expect start_edition(2027).body == `{"year":2027,"previous_year":null,"released_at":null}`
    expect start_edition(2028).text_at("code") == "draft_open"
  })
}

test "of two editions that are started at once, one is refused" {
  with_server(() => {
    statuses = tasks.map_index(2, i => start_edition(2027 + i).status())
    expect statuses.sorted() == [201, 409]
  })
}
