// The tables, and the rules that the database keeps whoever writes to it.
import server/db
import server/db_rules
import server/idempotency_sql

// A released edition never changes, so each table of its rows has a rule with each of these.
const added_to_draft: Literal = """
  not exists (select 1 from edition where year = new.year and released_at is not null)
  """

const changed_in_draft: Literal = """
  new.year = old.year
    and not exists (select 1 from edition where year = new.year and released_at is not null)
  """

const removed_from_draft: Literal = """
  not exists (select 1 from edition where year = old.year and released_at is not null)
  """

pub type Migrations {}

// At startup the server runs any of these that it hasn't run before. To change a table, add a step
// at the end, and never edit one that has run.
pub Migrations is db.Schema {
  steps = [
    // Another app has another id, so neither starts on the other's database.
    db.app_id("1a87d8bcba95ffa5"),
    idempotency_sql.create_table,
    db.step(
      "create_account",
      """
        create table account (
          id bigserial primary key,
          name text not null,
          role text not null,
          token_hash bytea unique);
        insert into account (name, role) values ('admin', 'lead')
        """,
    ),
    db.step(
      "create_edition",
      """
        create table edition (
          year bigint primary key,
          previous_year bigint references edition check (previous_year < year),
          released_at timestamptz);
        create unique index one_draft on edition ((true)) where released_at is null;
        create unique index one_successor on edition (coalesce(previous_year, 0))
        """,
    ),
    db_rules.on_update("released_edition_is_final", "edition", "old.released_at is null"),
    db_rules.on_delete("released_edition_is_kept", "edition", "old.released_at is null"),
    db.step(
      "create_player",
      """
        alter table edition add column next_player_id bigint not null default 1;
        create table player (
          year bigint not null references edition on delete cascade,
          id bigint not null,
          name text not null,
          positions text[] not null check (cardinality(positions) > 0),
          rating bigint not null check (rating between 1 and 99),
          is_placeholder boolean not null,
          primary key (year, id))
        """,
    ),
    db_rules.on_insert("player_added_to_draft", "player", added_to_draft),
    db_rules.on_update("player_changed_in_draft", "player", changed_in_draft),
    db_rules.on_delete("player_removed_from_draft", "player", removed_from_draft),
    db.step(
      "create_team",
      """
        create table team (
          year bigint not null references edition on delete cascade,
          id bigserial,
          name text not null,
          kind text not null check (kind in ('club', 'national')),
          primary key (year, id),
          unique (year, id, kind));
        create table member (
          year bigint not null,
          team_id bigint not null,
          kind text not null,
          player_id bigint not null,
          primary key (year, team_id, player_id),
          constraint one_team_of_each_kind unique (year, player_id, kind),
          foreign key (year, team_id, kind) references team (year, id, kind) on delete cascade,
          foreign key (year, player_id) references player on delete cascade)
        """,
    ),
    db_rules.on_insert("team_added_to_draft", "team", added_to_draft),
    db_rules.on_update("team_changed_in_draft", "team", changed_in_draft),
    db_rules.on_delete("team_removed_from_draft", "team", removed_from_draft),
    db_rules.on_insert("member_added_to_draft", "member", added_to_draft),
    db_rules.on_update("member_changed_in_draft", "member", changed_in_draft),
    db_rules.on_delete("member_removed_from_draft", "member", removed_from_draft),
    db.step(
      "create_formation",
      """
        create table formation (
          year bigint not null,
          team_id bigint not null,
          name text not null,
          captain bigint not null,
          penalties bigint not null,
          free_kicks bigint not null,
          corners bigint not null,
          primary key (year, team_id, name),
          foreign key (year, team_id) references team on delete cascade);
        create table slot (
          year bigint not null,
          team_id bigint not null,
          formation_name text not null,
          number bigint not null check (number between 0 and 10),
          position text not null,
          player_id bigint not null,
          primary key (year, team_id, formation_name, number),
          constraint picked_once unique (year, team_id, formation_name, player_id),
          foreign key (year, team_id, formation_name) references formation on delete cascade,
          constraint picked_from_squad foreign key (year, team_id, player_id) references member
            deferrable initially deferred);
        create index slot_by_player on slot (year, player_id)
        """,
    ),
    db_rules.always(
      "lineup_is_full",
      "formation",
      """
        11 = (select count(*) from slot where slot.year = formation.year
          and slot.team_id = formation.team_id and slot.formation_name = formation.name)
        """,
    ),
    db_rules.always(
      "duties_are_in_lineup",
      "formation",
      """
        array[captain, penalties, free_kicks, corners] <@ (
          select array_agg(player_id) from slot where slot.year = formation.year
            and slot.team_id = formation.team_id and slot.formation_name = formation.name)
        """,
    ),
    db_rules.always(
      "player_can_play_there",
      "slot",
      """
        exists (select 1 from player where player.year = slot.year and player.id = slot.player_id
          and slot.position = any(player.positions))
        """,
    ),
    db_rules.on_insert("formation_added_to_draft", "formation", added_to_draft),
    db_rules.on_update("formation_changed_in_draft", "formation", changed_in_draft),
    db_rules.on_delete("formation_removed_from_draft", "formation", removed_from_draft),
    db_rules.on_insert("slot_added_to_draft", "slot", added_to_draft),
    db_rules.on_update("slot_changed_in_draft", "slot", changed_in_draft),
    db_rules.on_delete("slot_removed_from_draft", "slot", removed_from_draft),
    db.step(
      "add_retirement",
      "alter table player add column is_retired boolean not null default false",
    ),
    db_rules.always(
      "retired_player_has_no_team",
      "player",
      """
        not is_retired
          or not exists (select 1 from member where member.year = player.year and member.player_id = player.id)
        """,
    ),
    // One rule has both counts, since each rule on slots slows the copy of an edition.
    db_rules.always(
      "lineup_is_full_with_one_goalkeeper",
      "formation",
      """
        (11, 1) = (
          select count(*), count(*) filter (where slot.position = 'goalkeeper')
          from slot where slot.year = formation.year
            and slot.team_id = formation.team_id and slot.formation_name = formation.name)
        """,
    ),
    db_rules.drop("lineup_is_full"),
    // The admin's token is a setting, so a stored one would outlast a change of that.
    db.step(
      "admin_has_no_stored_token",
      """
        update account set token_hash = null where id = 1;
        alter table account add constraint admin_has_no_stored_token
          check (id <> 1 or token_hash is null)
        """,
    ),
    // acted_once is the library's table of idempotency keys. It stores a reply after the handler
    // has run, and the key then goes with the draft that `access.tie_key` named. A discard's own
    // draft is gone by then, so that key stays.
    db.step(
      "keys_go_with_their_draft",
      """
        alter table acted_once add column draft_year bigint references edition on delete cascade;
        create function tie_key_to_draft() returns trigger language plpgsql as $$
          begin
            new.draft_year = (select year from edition
              where year::text = current_setting('roster.draft_year', true));
            return new;
          end $$;
        create trigger tie_key_to_draft before insert or update of response on acted_once
          for each row execute function tie_key_to_draft()
        """,
    ),
    // Nothing says what the earlier keys were used for. They're tied to the open draft, or deleted
    // if there's none. That leaves out a lead's 204, which may be a discard's, and a key that was
    // saved in the same transaction as an account's row.
    db.step(
      "earlier_keys_go_with_the_draft",
      """
        with draft as (select year from edition where released_at is null),
          earlier as (
            select who, key from acted_once
            where not (status = 204 and rank = 1) and xmin not in (select xmin from account)),
          tied as (
            update acted_once set draft_year = draft.year from draft
            where (who, key) in (table earlier))
        delete from acted_once where (who, key) in (table earlier) and not exists (table draft)
        """,
    ),
    db.step(
      "create_transfer_window",
      """
        create table transfer_window (
          year bigint not null references edition on delete cascade,
          id bigserial,
          name text not null,
          move_count bigint not null,
          record text not null,
          primary key (year, id))
        """,
    ),
    db_rules.on_insert("transfer_window_added_to_draft", "transfer_window", added_to_draft),
    db_rules.on_update("transfer_window_changed_in_draft", "transfer_window", changed_in_draft),
    db_rules.on_delete("transfer_window_removed_from_draft", "transfer_window", removed_from_draft),
    // The accounts that a token came from: the one that handed it out, and that one's token's
    // sources at the time. An earlier token has none, so it lasts as one from the admin does.
    db.step(
      "add_token_sources",
      "alter table account add column token_sources bigint[] not null default array[]::bigint[]",
    ),
    // A draft's counter of player ids goes when it's discarded. So player_counter keeps the highest
    // that any edition's has reached, and none starts or is set below that.
    db.step(
      "player_ids_outlast_their_draft",
      """
        create function skip_used_player_ids() returns trigger language plpgsql as $$
          begin
            update player_counter set next_id = greatest(next_id, new.next_player_id)
              returning next_id into new.next_player_id;
            return new;
          end $$;
        create trigger skip_used_player_ids before insert or update of next_player_id on edition
          for each row execute function skip_used_player_ids();
        create table player_counter (next_id bigint not null);
        insert into player_counter select coalesce(max(next_player_id), 1) from edition
        """,
    ),
  ]
}
