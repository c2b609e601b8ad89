// The tables, and the rules that the database keeps whoever writes to it.
import server/db
import server/db_rules
import server/idempotency_sql

pub type Migrations {}

// At startup the server runs any of these that it hasn't run before. To change a table, add a step
// at the end, and never edit one that has run.
pub Migrations is db.Schema {
  steps = [
    // Another app has another id, so neither starts on the other's database.
    db.app_id("1a87d8bcba95ffa5"),
    idempotency_sql.create_table,
    db.step(
      "create_account",
      """
        create table account (
          id bigserial primary key,
          name text not null,
          role text not null,
          token_hash bytea unique);
        insert into account (name, role) values ('admin', 'lead')
        """,
    ),
    db.step(
      "create_edition",
      """
        create table edition (
          year bigint primary key,
          previous_year bigint references edition check (previous_year < year),
          released_at timestamptz);
        create unique index one_draft on edition ((true)) where released_at is null;
        create unique index one_successor on edition (coalesce(previous_year, 0))
        """,
    ),
    db_rules.on_update("released_edition_is_final", "edition", "old.released_at is null"),
    db_rules.on_delete("released_edition_is_kept", "edition", "old.released_at is null"),
  ]
}
