// The server starts on a database that an earlier build left, and runs the later migrations.
import keys
import sql
import server/scenarios
import server/test_db
import ./database { Migrations }
import ./helpers {
  add_player, contents_of, discard_edition, execute, keyed, lead, refusal_of, start_edition,
  with_server, with_token,
}
import ./keyed_import { add_ana, expect_imported, run_import }
import ./main

with scenarios, Keys, keys.KeyChecks = helpers.fake_keys()

// The library keeps a step's name private, so each migration goes by a phrase that only its SQL
// has.
const retirement: Str = "add column is_retired"
const no_admin_token: Str = "add constraint admin_has_no_stored_token"
const earlier_keys: Str = "update acted_once set draft_year"
const token_sources: Str = "add column token_sources"

fn position_of(migration: Str) -> Int {
  has_phrase =
    Migrations.steps.map(step => step.statement().with_placeholders().contains(migration))
  expect has_phrase.count(it => it) == 1
  has_phrase.find(true) else panic("it was just counted")
}

// `inserts` are the earlier build's rows.
fn upgrade_from_before(migration: Str, inserts: [Sql], scene: fn()) {
  test_db.run(main.main, Migrations.steps[..position_of(migration)], inserts: inserts, scene)
}

// A rule's step has no SQL of its own, so this goes back to the last one before it that has.
test "a database from before the goalkeeper's rule gets it, and keeps its released edition" {
  inserts: [Sql] = [
    """
      do $$ begin
        insert into edition (year, next_player_id) values (2027, 11);
        insert into team values (2027, 1, 'Rovers', 'club');
        insert into player select 2027, id, 'Ivo', array['goalkeeper', 'striker'], 50, false
          from generate_series(0, 10) id;
        insert into member select 2027, 1, 'club', id from player;
        insert into formation values (2027, 1, 'Home', 1, 1, 1, 1);
        insert into slot select 2027, 1, 'Home', id, positions[least(id + 1, 2)], id from player;
      end $$
      """,
    "update edition set released_at = now()",
  ]

  upgrade_from_before(retirement, inserts, () => {
    expect start_edition(2028).status() == 201 and contents_of(2028) == contents_of(2027)
    why = refusal_of("update slot set position = 'striker' where year = 2028") else "accepted"
    expect why.contains("lineup_is_full_with_one_goalkeeper")
  })
}

test "the admin's account can't store a token, and loses one that it had before that rule" {
  inserts: [Sql] = [
    "update account set token_hash = sha256('a spare token for the admin')",
    "insert into account (name, role, token_hash) values ('bo', 'lead', sha256('a token for Bo'))",
  ]

  upgrade_from_before(no_admin_token, inserts, () => {
    expect with_token("spare", "a spare token for the admin").get("/editions").status() == 401
    expect with_token("bo", "a token for Bo").get("/editions").status() == 200
    expect lead().get("/editions").status() == 200
    expect refusal_of("update account set token_hash = sha256('another') where id = 1") is some(why)
      and why.contains("admin_has_no_stored_token")
  })
}

test "a token from before their sources were kept counts as the admin's" {
  inserts: [Sql] = [
    "insert into account (name, role, token_hash) values ('ana', 'lead', sha256('a token for Ana'))",
    "insert into account (name, role, token_hash) values ('bo', 'lead', sha256('a token for Bo'))",
    "insert into account (name, role) values ('cy', 'editor')",
  ]

  upgrade_from_before(token_sources, inserts, () => {
    token = with_token("ana", "a token for Ana").post("/accounts/4/token", "").text_at("token")
    expect lead().delete("/accounts/2").status() == 204
    expect with_token("bo", "a token for Bo").get("/editions").status() == 200
    expect with_token("cy", token).get("/editions").status() == 401
  })
}

// The build that first kept tokens' sources was also the first to keep the ids.
test "a draft from before ids outlasted a discard doesn't give its ids back" {
  inserts: [Sql] = [
    "insert into edition (year, next_player_id, released_at) values (2027, 5, now())",
    "insert into edition (year, previous_year, next_player_id) values (2028, 2027, 9)",
  ]

  upgrade_from_before(token_sources, inserts, () => {
    expect lead().delete("/editions/2028").status() == 204 and start_edition(2028).status() == 201
    expect add_player(2028, 50, [:striker]) == 9
  })
}

test "an import from before keys went with their draft is freed by its discard" {
  with_server(() => {
    execute("alter table acted_once disable trigger tie_key_to_draft")
    expect add_ana().int_at("id") == 2 and start_edition(2027).status() == 201
    expect keyed("d1").delete("/editions/2027").status() == 204
    replies = run_import()
    was_discarded = each(false, true)
    if was_discarded { discard_edition(2027) }

    execute("alter table acted_once enable trigger tie_key_to_draft")
    execute(Migrations.steps[position_of(earlier_keys)].statement())
    if not was_discarded {
      expect run_import() == replies
      discard_edition(2027)
    }

    _ = run_import()
    expect keyed("d1").delete("/editions/2027").status() == 204 and add_ana().int_at("id") == 2
    expect_imported(2027)
  })
}
