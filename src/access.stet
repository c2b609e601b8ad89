// Who is calling, and which rows they may reach. A statement takes each table from one of these
// functions.

import error
import json { Json }
import keys
import sql { Row }
import server/auth
import server/db { Tx }
import server/http { SignedIn, Staff }
import server/row
import server/tables
import server/verbs

// ## Callers

// In order of rank, since the library knows a role by its number.
pub type Role = editor | lead
pub Role is Json
pub Role is Row

// The account that signed in, and the hash of its token, unless that's the admin's.
pub type Login { account_id: Int, token_hash: [u8; 32]? }

// The first migration adds this account, which is a lead.
pub const admin_id = 1

data TokenOwner is Row { id: Int, role: Role }

// The admin's token is a setting. Every other is stored, as its hash.
pub fn sign_in(request: http.SignInRequest, admin_token: keys.Key) -> auth.SignIn<Login> {
  proof = auth.verify_key("ADMIN_TOKEN", request.bearer(), admin_token) catch e {
    return auth.key_unavailable(e)
  }

  if proof is not none {
    admin = Login { account_id: admin_id, token_hash: none }
    return auth.by_proof_lookup_with_id(proof, _ => :found(admin, Int(Role.lead)), account_of)
  }

  auth.by_hash_with_id(request.bearer(), find_login, account_of)
}

fn find_login(take hash: [u8; 32]) -> auth.LookupResult<Login> {
  owner = Accounts.whole().find_by_token<TokenOwner>("token_hash", hash) else return :unknown
  :found(Login { account_id: owner.id, token_hash: hash }, Int(owner.role))
}

fn account_of(login: Login) -> Text { "{login.account_id}" }

// Before it reads a large body, the library admits the caller an extra time, in a read-only
// transaction. Nothing can be locked or saved there, and a refusal would come before the library
// had looked for a retry. So the checks below wait for the request's own transaction.
fn is_read_only(edit tx: Tx) -> Bool {
  row.required(tx.one<Bool>("select current_setting('transaction_read_only')::boolean"))
}

// A token can be replaced, or its account removed, after it has signed a request in. So each write
// checks it again, and locks its account until the commit. Shared locks could overlap forever, and
// keep a new token or a removal waiting.
pub fn hold_token(edit tx: Tx, caller: SignedIn<Login>) {
  hash = caller.id.token_hash else return
  if is_read_only(edit tx) { return }
  held = tx.one<Int>("""
    select id from {Accounts.writable(caller.owner())} where token_hash = {hash} for no key update
    """)

  if held is none {
    fail error.new(
      401,
      "This token has been replaced, or its account removed.",
      code: "token_replaced",
    )
  }
}

// The right to make a change as a release lead, who also manages the accounts.
pub check Lead { staff: Staff<Login> }

pub Lead is verbs.Caller<Login> {
  checks = ["token"]
  fn admit(take by: Staff<Login>, _given: (), edit tx: Tx) -> Lead {
    hold_token(edit tx, http.caller_of_staff(by))
    Lead { staff: by }
  }
}

// The right to hand out a token or remove an account. These requests take turns, by locking the
// admin's row, or a removal could miss a token that was being handed out. They wait for that before
// they hold their own account, which the one whose turn it is may need.
pub check TokenKeeper { pub lead: Lead, pub account_id: Int }

pub TokenKeeper is verbs.Caller<Login> {
  checks = ["token", "turn"]
  fn admit(take by: Staff<Login>, _given: (), edit tx: Tx) -> TokenKeeper {
    if not is_read_only(edit tx) {
      all = Accounts.whole().for_staff(by)
      _ = row.required(tx.one<Int>("select id from {all} where id = {admin_id} for no key update"))
    }

    caller = http.caller_of_staff(by)
    hold_token(edit tx, caller)
    TokenKeeper { account_id: caller.id.account_id, lead: Lead { staff: by } }
  }
}

// ## Editions

// The right to change an edition. It was found to be a draft, and is locked until the transaction
// ends. So its edits and its release take turns, across all copies of the server.
pub check Draft { pub year: Int }

data EditionState { year: Int, previous_year: Int?, released_at: Moment? }
EditionState is Row { keyed_by = ["year"] }

pub fn lock_draft(edit tx: Tx, year: Int) -> Draft {
  if is_read_only(edit tx) { return Draft { year } }
  edition = error.found(
    tx.one<EditionState>("select * from {Editions.rows()} where year = {year} for no key update")
  )

  if edition.released_at is not none {
    fail error.conflict("The {year} edition is released, and can't change.", code: "released")
  }

  // The request's idempotency key now goes with this draft, so a discard frees it (database.stet).
  _ = tx.one<Text>("select set_config('roster.draft_year', {year}::bigint::text, true)")
  Draft { year }
}

data InEdition { year: Int }

// A handler that takes a Draft is open to anyone who's signed in, for the edition in its path.
pub Draft is verbs.Caller<Login> {
  checks = ["token", "draft"]
  fn admit(take by: SignedIn<Login>, given: InEdition, edit tx: Tx) -> Draft {
    hold_token(edit tx, by)
    lock_draft(edit tx, given.year)
  }
}

// The edition in the path exists, and anyone who's signed in may read it.
pub check Viewed { pub year: Int, pub previous_year: Int? }

pub Viewed is verbs.Caller<Login> {
  checks = ["edition"]
  fn admit(take _by: SignedIn<Login>, given: InEdition, edit tx: Tx) -> Viewed {
    edition = error.found(tx.find<EditionState>(editions(), given.year))
    Viewed { year: edition.year, previous_year: edition.previous_year }
  }
}

// Players' ids come from a counter and not a sequence, so that a repair can number its placeholders
// without asking the database. The draft's lock protects it, and a new draft's starts above every
// id that has been saved (database.stet).
pub fn next_player_id(edit tx: Tx, year: Int) -> Int {
  row.required(tx.one<Int>("select next_player_id from {editions()} where year = {year}"))
}

pub fn set_next_player_id(edit tx: Tx, draft: Draft, id: Int) {
  tx.must_change("update {Editions.rows()} set next_player_id = {id} where year = {draft.year}")
}

// ## Tables

pub type Accounts {}

Accounts is tables.OfMember {
  name = "account"
  member_column = "id"
}

pub fn accounts_for(lead: Lead) -> sql.Writable<Accounts, sql.Everyone> {
  Accounts.whole().for_staff(lead.staff)
}

// A list can't lock its caller's account as a Lead does, and doesn't need to.
pub fn accounts(staff: Staff<Login>) -> sql.Rows<Accounts> {
  Accounts.whole().for_staff(staff).read_only()
}

pub type Editions {}

Editions is tables.Shared {
  name = "edition"
  fixed = ["year"]
}

pub fn editions() -> sql.Rows<Editions> { Editions.rows().read_only() }

pub fn editions_for(_: Lead) -> sql.Writable<Editions, sql.Everyone> { Editions.rows() }

// ## An edition's rows
// Any edition's can be read, but it takes a Draft to write them.

pub type Writable<T> = sql.Writable<T, sql.Everyone>

pub type Players {}

Players is tables.Shared {
  name = "player"
  fixed = ["year", "id", "is_placeholder"]
}

pub fn players(year: Int) -> sql.Rows<Players> { Players.rows().where("year = {year}").read_only() }
pub fn Draft.players(self) -> Writable<Players> { Players.rows().restrict_to("year = {@year}") }

pub type Teams {}

Teams is tables.Shared {
  name = "team"
  fixed = ["year", "id", "kind"]
}

pub fn teams(year: Int) -> sql.Rows<Teams> { Teams.rows().where("year = {year}").read_only() }
pub fn Draft.teams(self) -> Writable<Teams> { Teams.rows().restrict_to("year = {@year}") }

pub type Members {}

Members is tables.Shared {
  name = "member"
  fixed = ["year"]
}

pub fn members(year: Int) -> sql.Rows<Members> { Members.rows().where("year = {year}").read_only() }
pub fn Draft.members(self) -> Writable<Members> { Members.rows().restrict_to("year = {@year}") }

pub type Formations {}

Formations is tables.Shared {
  name = "formation"
  fixed = ["year"]
}

pub fn formations(year: Int) -> sql.Rows<Formations> {
  Formations.rows().where("year = {year}").read_only()
}

pub fn Draft.formations(self) -> Writable<Formations> {
  Formations.rows().restrict_to("year = {@year}")
}

pub type Slots {}

Slots is tables.Shared {
  name = "slot"
  fixed = ["year"]
}

pub fn slots(year: Int) -> sql.Rows<Slots> { Slots.rows().where("year = {year}").read_only() }
pub fn Draft.slots(self) -> Writable<Slots> { Slots.rows().restrict_to("year = {@year}") }

pub type Windows {}

Windows is tables.Shared {
  name = "transfer_window"
  fixed = ["year", "id"]
}

pub fn windows(year: Int) -> sql.Rows<Windows> { Windows.rows().where("year = {year}").read_only() }
pub fn Draft.windows(self) -> Writable<Windows> { Windows.rows().restrict_to("year = {@year}") }

// ## One team's rows
// A statement that's given these can't reach another team, whatever its own conditions say.

pub check TeamDraft { pub year: Int, pub team_id: Int }

pub fn Draft.team(self, team_id: Int) -> TeamDraft { TeamDraft { year: @year, team_id } }

pub fn TeamDraft.members(self) -> Writable<Members> {
  Members.rows().restrict_to("year = {@year} and team_id = {@team_id}")
}

pub fn TeamDraft.formations(self) -> Writable<Formations> {
  Formations.rows().restrict_to("year = {@year} and team_id = {@team_id}")
}

pub fn TeamDraft.slots(self) -> Writable<Slots> {
  Slots.rows().restrict_to("year = {@year} and team_id = {@team_id}")
}

// Deleting a player takes them out of every squad, so this leaves out any that another team has.
pub fn TeamDraft.placeholders(self) -> Writable<Players> {
  Players.rows().restrict_to("""
    year = {@year} and is_placeholder and not exists (
      select 1 from {members(@year)} other
      where other.player_id = player.id and other.team_id <> {@team_id})
    """)
}
