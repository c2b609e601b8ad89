// The database keeps the rules by itself, so these send it writes that no route would.
import keys
import sql
import server/scenarios
import server/test_db
import ./helpers {
  add_player, contents_of, lead, refusal_of, release_edition, set_up_league, start_edition,
  with_server,
}
import ./window_requests { ask, window_of }

with scenarios, Keys, keys.KeyChecks = helpers.fake_keys()

// Rovers are team 1 and City team 2. Players 1 and 2 start as strikers, and 3 is the reserve.
test "a lineup that breaks a rule can't be saved" {
  with_server(() => {
    _ = set_up_league()
    cases: List<(Sql, Str)> = [
      ("delete from slot where team_id = 1 and number = 10", "lineup_is_full_with_one_goalkeeper"),
      ("update slot set number = 11 where team_id = 1 and number = 10", "slot_number_check"),
      ("update slot set player_id = 1 where team_id = 1 and number = 10", "picked_once"),
      ("update slot set player_id = 3 where team_id = 2 and number = 10", "picked_from_squad"),
      ("delete from member where team_id = 1 and player_id = 2", "picked_from_squad"),
      ("update slot set player_id = 3 where team_id = 1 and number = 0", "player_can_play_there"),
      ("update player set positions = array['goalkeeper'] where id = 2", "player_can_play_there"),
      ("update formation set corners = 3 where team_id = 1", "duties_are_in_lineup"),
      ("insert into member values (2027, 2, 'club', 3)", "one_team_of_each_kind"),
      ("update player set is_retired = true where id = 3", "retired_player_has_no_team"),
    ]

    for (statement, rule) in cases {
      why = refusal_of(statement) else "accepted"

      // One rule's name can begin with another's, so this looks for a whole word.
      expect why.trim_suffix(")").words().has(rule)
    }
  })
}

test "a lineup with no goalkeeper, or with two, can't be saved" {
  with_server(() => {
    _ = set_up_league()
    expect refusal_of("update player set positions = array['goalkeeper', 'striker'] where id = 3")
      is none

    // The reserve could play in either slot, so nothing else is wrong with these.
    (number, position) = each((0, "striker"), (10, "goalkeeper"))
    why = refusal_of("""
      update slot set player_id = 3, position = {position} where team_id = 1 and number = {number}
      """)

    expect why is some(reason) and reason.contains("lineup_is_full_with_one_goalkeeper")
    expect refusal_of("update slot set player_id = 3 where team_id = 1 and number = {number}")
      is none
  })
}

// A lineup is only whole with all of its slots, so these each write two kinds of row.
const add_formation: Sql = """
  with added as (
    insert into formation select year, team_id, 'Cup', captain, penalties, free_kicks, corners
    from formation where name = 'Away')
  insert into slot select year, team_id, 'Cup', number, position, player_id
  from slot where formation_name = 'Away'
  """

const replace_slot: Sql = """
  with removed as (delete from slot where player_id = 2 returning *)
  insert into slot select year, team_id, formation_name, number, position, 3 from removed
  """

// Each rule that keeps a released edition as it is, and a write that a draft would accept.
const release_rules: List<(Str, Sql)> = [
  (
    "player_added_to_draft",
    "insert into player values (2027, 900, 'Ivo', array['striker'], 50, false)",
  ),
  ("player_changed_in_draft", "update player set rating = 1 where id = 1"),
  ("player_removed_from_draft", "delete from player where id = 3"),
  ("team_added_to_draft", "insert into team (year, name, kind) values (2027, 'United', 'club')"),
  ("team_changed_in_draft", "update team set name = 'United'"),
  ("team_removed_from_draft", "delete from team where id = 2"),
  ("member_added_to_draft", "insert into member values (2027, 3, 'national', 3)"),
  ("member_changed_in_draft", "update member set team_id = 2 where player_id = 3"),
  ("member_removed_from_draft", "delete from member where player_id = 3"),
  ("formation_added_to_draft", add_formation),
  ("formation_changed_in_draft", "update formation set captain = 2 where team_id = 1"),
  ("formation_removed_from_draft", "delete from formation where name = 'Away'"),
  ("slot_added_to_draft", add_formation),
  ("slot_changed_in_draft", "update slot set player_id = 3 where player_id = 2"),
  ("slot_removed_from_draft", replace_slot),
  (
    "transfer_window_added_to_draft",
    "insert into transfer_window values (2027, 9, 'Winter', 1, '')",
  ),
  ("transfer_window_changed_in_draft", "update transfer_window set name = 'Winter'"),
  ("transfer_window_removed_from_draft", "delete from transfer_window"),
  ("released_edition_is_final", "update edition set released_at = null"),
  ("released_edition_is_kept", "delete from edition"),
]

// Turns off every other rule. Each is a few triggers, whose names have the rule's in them.
fn keep_only(rule: Str) {
  expect refusal_of("""
    create procedure keep_only(rule text) language plpgsql as $$
    declare other record;
    begin
      for other in select * from pg_trigger where not tgisinternal and strpos(tgname, rule) = 0 loop
        execute format('alter table %s disable trigger %I', other.tgrelid::regclass, other.tgname);
      end loop;
    end $$
    """)
    is none
  expect refusal_of("call keep_only({rule})") is none
}

// The window changes nothing.
fn set_up_every_table() {
  league = set_up_league()
  body = window_of([ask("transfer", league.star, league.rovers)])
  expect lead().post("/editions/2027/windows", body).status() == 201
}

test "a draft accepts each write that a released edition refuses" {
  with_server(() => {
    set_up_every_table()
    (_, statement) = each(release_rules)
    expect refusal_of(statement) is none
  })
}

test "a released edition's rows can't be written, and each rule refuses that by itself" {
  with_server(() => {
    set_up_every_table()
    _ = release_edition(2027)
    released = contents_of(2027)
    (rule, statement) = each(release_rules)
    expect refusal_of(statement) is some(why)
      and release_rules.any(((name, _)) => why.contains(name))

    // A write can break several rules, and then one would hide that another is missing.
    keep_only(rule)
    expect refusal_of(statement) is some(reason) and reason.contains(rule)
    expect contents_of(2027) == released
  })
}

// This fails when a migration adds a table, until that has its rules and their cases above.
test "every table of an edition's rows has its three rules" {
  with_server(() => {
    tables = test_db.rows("""
      select table_name from information_schema.columns
      where column_name = 'year' and table_name <> 'edition'
      """)

    expect tables.size * 3 + 2 == release_rules.size
    for row in tables {
      name = row[0] else panic("a table has a name")
      for write in ["added_to", "changed_in", "removed_from"] {
        expect release_rules.any(((rule, _)) => rule == "{name}_{write}_draft")
      }
    }
  })
}

test "a released edition's rows can't be truncated, or moved to or from a draft" {
  with_server(() => {
    set_up_every_table()
    _ = add_player(2027, 50, [:striker])
    _ = (release_edition(2027), start_edition(2028))
    expect refusal_of("delete from player where year = 2028 and name = 'Rated 50'") is none
    _ = add_player(2028, 60, [:striker])

    released = contents_of(2027)
    moves: List<Sql> = [
      "update player set year = 2028 where name = 'Rated 50'",
      "update player set year = 2027 where name = 'Rated 60'",
    ]

    for statement in moves {
      expect refusal_of(statement) is some(why) and why.contains("player_changed_in_draft")
    }

    tables: [Literal] = [
      "edition", "player", "team", "member", "formation", "slot", "transfer_window",
    ]
    for name in tables {
      expect refusal_of("truncate {Sql.name(name)} cascade") is not none
    }

    expect contents_of(2027) == released
  })
}
