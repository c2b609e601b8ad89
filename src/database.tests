// The database keeps the rules by itself, so these send it writes that no route would.
import keys
import sql
import server/db
import server/scenarios
import server/test_db
import ./helpers { release_edition, set_up_league, with_server }

with scenarios, Keys, keys.KeyChecks = helpers.fake_keys()

// Returns why the database refused the statement, or none if it accepted it.
fn refusal_of(statement: Sql) -> Text? {
  with db.Pool = db.new_pool(), db.Db = test_db.of_scene() {
    db.transaction(tx => tx.execute(db.unchecked(statement))) catch e {
      return e.operator_message()
    }
  }

  none
}

// Rovers are team 1 and City team 2. Players 1 and 2 start as strikers, and 3 is the reserve.
test "a lineup that breaks a rule can't be saved" {
  with_server(() => {
    _ = set_up_league()
    cases: List<(Sql, Str)> = [
      ("delete from slot where team_id = 1 and number = 10", "lineup_is_full"),
      ("update slot set number = 11 where team_id = 1 and number = 10", "slot_number_check"),
      ("update slot set player_id = 1 where team_id = 1 and number = 10", "picked_once"),
      ("update slot set player_id = 3 where team_id = 2 and number = 10", "picked_from_squad"),
      ("delete from member where team_id = 1 and player_id = 2", "picked_from_squad"),
      ("update slot set player_id = 3 where team_id = 1 and number = 0", "player_can_play_there"),
      ("update player set positions = array['goalkeeper'] where id = 2", "player_can_play_there"),
      ("update formation set corners = 3 where team_id = 1", "duties_are_in_lineup"),
      ("insert into member values (2027, 2, 'club', 3)", "one_team_of_each_kind"),
      ("update player set is_retired = true where id = 3", "retired_player_has_no_team"),
    ]

    for (statement, rule) in cases {
      why = refusal_of(statement) else "accepted"
      expect why.contains(rule)
    }
  })
}

test "a released edition's rows can't be written, though a draft's can" {
  with_server(() => {
    _ = set_up_league()
    (statement, rule): (Sql, Str) = each(
      ("insert into player values (2027, 900, 'Ivo', array['striker'], 50, false)", "player_added"),
      ("update player set rating = 1 where id = 1", "player_changed"),
      ("insert into team (year, name, kind) values (2027, 'United', 'club')", "team_added"),
      ("update team set name = 'United'", "team_changed"),
      ("delete from team where id = 2", "_removed"),
      ("insert into member values (2027, 3, 'national', 3)", "member_added"),
      ("update member set team_id = 2 where player_id = 3", "member_changed"),
      ("delete from member where player_id = 3", "member_removed"),
      ("update formation set captain = 2 where team_id = 1", "formation_changed"),
      ("delete from formation where name = 'Away'", "_removed"),
      ("update slot set player_id = 3 where player_id = 2", "slot_changed"),
      ("update edition set released_at = null", "released_edition_is_final"),
      ("delete from edition", "released_edition_is_kept"),
    )

    if each(true, false) {
      _ = release_edition(2027)
      why = refusal_of(statement) else "accepted"
      expect why.contains(rule)
    } else {
      expect refusal_of(statement) is none
    }
  })
}
