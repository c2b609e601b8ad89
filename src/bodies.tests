// No write goes ahead with a body that it doesn't understand.
import keys
import server/scenarios { anonymous }
import ./helpers { add_editor, lead, set_up_league, with_server }

with scenarios, Keys, keys.KeyChecks = helpers.fake_keys()

test "a write that takes no body refuses one, after any 401 or 403" {
  with_server(() => {
    league = set_up_league()
    ivo = "/editions/2027/players/{league.star}"
    (release, dry_run) = ("/editions/2027/release?allow_unfinished=true", `{"dry_run": true}`)
    for reply in [
      lead().put("{ivo}/retirement", `{"is_retired": false}`),
      lead().put("{ivo}/retirement", "junk", :text),
      lead().call("DELETE", "{ivo}/club", `{"team_id": 999}`),
      lead().post(release, dry_run),
      lead().call("DELETE", "/editions/2027", dry_run),
    ] {
      expect reply.status() == 400
    }

    expect add_editor("ann").post(release, dry_run).status() == 403
    expect anonymous().post(release, dry_run).status() == 401
    expect lead().get(ivo).int_at("club_id") == league.rovers
    expect lead().get("/editions/2027").json_at("released_at") == "null"

    expect lead().put("{ivo}/retirement", `{}`).status() == 200
    expect lead().delete("{ivo}/retirement").status() == 204
  })
}
