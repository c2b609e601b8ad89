import keys
import tasks
import server/scenarios
import ./helpers { add_editor, lead, release_edition, start_edition, with_server }

with scenarios, Keys, keys.KeyChecks = helpers.fake_keys()

test "a lead starts an edition, and there's one draft at a time" {
  with_server(() => {
    expect add_editor("ann").post("/editions", `{"year":2027}`).status() == 403
    expect start_edition(0).status() == 400
    expect start_edition(2027).body == `{"year":2027,"previous_year":null,"released_at":null}`
    expect start_edition(2028).text_at("code") == "draft_open"
  })
}

test "of two editions that are started at once, one is refused" {
  with_server(() => {
    statuses = tasks.map_index(2, i => start_edition(2027 + i).status())
    expect statuses.sorted() == [201, 409]
  })
}

test "a lead releases an edition once, and a later year may then follow it" {
  with_server(() => {
    ann = add_editor("ann")
    expect release_edition(2027).status() == 404
    _ = start_edition(2027)
    expect ann.post("/editions/2027/release", "").status() == 403
    expect release_edition(2027).status() == 200
    expect release_edition(2027).text_at("code") == "released"
    expect ann.get("/editions/2027").text_at("released_at").starts_with("2027-03-01T")

    for year in [2026, 2027] {
      expect start_edition(year).text_at("code") == "year_too_early"
    }

    expect start_edition(2029).int_at("previous_year") == 2027
    expect ann.get("/editions").int_at("items.size") == 2
  })
}

test "a lead can discard a draft, but not a released edition" {
  with_server(() => {
    _ = start_edition(2207)
    expect add_editor("ann").delete("/editions/2207").status() == 403
    expect lead().delete("/editions/2207").status() == 204
    expect lead().get("/editions/2207").status() == 404
    expect start_edition(2027).status() == 201 and release_edition(2027).status() == 200
    expect lead().delete("/editions/2027").text_at("code") == "released"
  })
}
