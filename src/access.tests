// These statements don't say which team's rows they mean, so only a TeamDraft holds them back.
import server/scenarios
import server/test_db
import ./helpers {
  contents_of, in_draft, lead, lineup_of, release_edition, set_up_league, sheet, start_edition,
  with_server,
}

with scenarios, Keys, keys.KeyChecks = helpers.fake_keys()
with db.Db = test_db.of_scene()

fn write_team(year: Int, team_id: Int, statements: fn(TeamDraft) -> List<sql.Statement>) {
  in_draft(year, (tx, draft) => {
    for statement in statements(draft.team(team_id)) { tx.execute(statement) }
  })
}

test "deleting all of a team's rows touches no other team, no other year and no real player" {
  with_server(() => {
    league = set_up_league()
    _ = (release_edition(2027), start_edition(2028))
    released = contents_of(2027)
    write_team(2028, league.rovers, rows => [
      "delete from {rows.slots()}",
      "delete from {rows.formations()}",
      "delete from {rows.placeholders()}",
      "delete from {rows.members()}",
    ])

    expect sheet(2028, league.rovers).body.ends_with(`"squad":[],"formations":{}}`)
    for id in [league.city, league.nation] { expect sheet(2028, id).body == sheet(2027, id).body }
    expect lead().get("/editions/2028/players?name=Rated").int_at("items.size") == 3
    expect lead().get("/editions/2028/players/{lineup_of(2027, league.rovers, "Home")[0]}").status()
      == 404
    expect contents_of(2027) == released
  })
}

test "a team's rows can't be added to another team, or handed to one" {
  with_server(() => {
    league = set_up_league()
    before = contents_of(2027)
    attempt = each(0..5)
    expect write_team(2027, league.rovers, rows => match attempt {
      0 => [
        "insert into {rows.members()} (year, team_id, kind, player_id) values (2027, 3, 'national', 3)",
      ]
      1 => ["update {rows.members()} set team_id = 2"]
      2 => ["update {rows.formations()} set team_id = 2 where name = 'Away'"]
      3 => ["update {rows.slots()} set team_id = 2 where formation_name = 'Away'"]
      else => [
        """
          insert into {rows.placeholders()} (year, id, name, positions, rating, is_placeholder)
          values (2027, 900, 'Ivo', array['striker'], 50, false)
          """,
      ]
    }) fails error.Error { status: 403, .. }

    expect contents_of(2027) == before
  })
}

// No route shares a placeholder, but the tables allow it.
test "a club can't delete a placeholder that's also in a national side" {
  with_server(() => {
    league = set_up_league()
    stand_in = lineup_of(2027, league.rovers, "Home")[0]
    write_team(2027, league.nation, rows => [
      """
        insert into {rows.members()} (year, team_id, kind, player_id)
        values (2027, {league.nation}, 'national', {stand_in})
        """,
    ])

    national_side = sheet(2027, league.nation).body
    write_team(2027, league.rovers, rows => [
      "delete from {rows.formations()}",
      "delete from {rows.placeholders()}",
    ])

    expect sheet(2027, league.nation).body == national_side
  })
}

test "a body that's too large gets 413, from a caller who's admitted before it's read" {
  with_server(() => {
    _ = start_edition(2027)
    padding = " ".repeat(70_000)
    for client in [lead(), helpers.add_account("bo", :lead)] {
      team = `{"name":"Rovers","kind":"club"}`
      expect client.post("/editions/2027/teams", team + padding).status() == 413
      expect client.post("/accounts", `{"name":"Ana","role":"editor"}` + padding).status() == 413
    }
  })
}
