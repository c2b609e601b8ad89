import keys
import server/scenarios
import server/test_db
import ./helpers { in_draft, lineup_of, set_up_league, transfer_to, with_server }
import ./samples

with scenarios, Keys, keys.KeyChecks = helpers.fake_keys()
with db.Db = test_db.of_scene()

test "two clubs that are saved together can swap players" {
  with_server(() => {
    league = set_up_league()
    keeper = helpers.add_player(2027, 60, [:goalkeeper])
    expect transfer_to(2027, keeper, league.city).status() == 200
    in_draft(2027, (tx, draft) => {
      batch = prepare_batch(edit tx, draft, [league.rovers, league.city], edited => {
        (leaving, joining) = if edited.id == league.city {
          (keeper, league.star)
        } else {
          (league.star, keeper)
        }

        _ = edited.squad.swap_remove(leaving)
        edited.squad[joining] =
          samples.real(60, [if joining == keeper { :goalkeeper } else { :striker }])
      })

      save_batch(edit tx, draft, batch)
    })

    expect lineup_of(2027, league.rovers, "Home")[0] == keeper
    city = lineup_of(2027, league.city, "Home")
    expect city[0] == keeper + 1 and city[9] == league.star
    expect helpers.add_player(2027, 50, [:striker]) == keeper + 2
  })
}
