// The tables, and which of their rows each right reaches.
part of access

// ## Accounts and editions

pub type Accounts {}

Accounts is tables.OfMember {
  name = "account"
  member_column = "id"
}

pub fn accounts_for(lead: Lead) -> sql.Writable<Accounts, sql.Everyone> {
  Accounts.whole().for_staff(lead.staff)
}

// A list can't lock its caller's account as a Lead does, and doesn't need to.
pub fn accounts(staff: Staff<Login>) -> sql.Rows<Accounts> {
  Accounts.whole().for_staff(staff).read_only()
}

pub type Editions {}

Editions is tables.Shared {
  name = "edition"
  fixed = ["year"]
}

pub fn editions() -> sql.Rows<Editions> { Editions.rows().read_only() }

pub fn editions_for(_: Lead) -> sql.Writable<Editions, sql.Everyone> { Editions.rows() }

// ## An edition's rows
// Any edition's can be read, but it takes a Draft to write them.

pub type Writable<T> = sql.Writable<T, sql.Everyone>

pub type Players {}

Players is tables.Shared {
  name = "player"
  fixed = ["year", "id", "is_placeholder"]
}

pub fn players(year: Int) -> sql.Rows<Players> { Players.rows().where("year = {year}").read_only() }
pub fn Draft.players(self) -> Writable<Players> { Players.rows().restrict_to("year = {@year}") }

pub type Teams {}

Teams is tables.Shared {
  name = "team"
  fixed = ["year", "id", "kind"]
}

pub fn teams(year: Int) -> sql.Rows<Teams> { Teams.rows().where("year = {year}").read_only() }
pub fn Draft.teams(self) -> Writable<Teams> { Teams.rows().restrict_to("year = {@year}") }

pub type Members {}

Members is tables.Shared {
  name = "member"
  fixed = ["year"]
}

pub fn members(year: Int) -> sql.Rows<Members> { Members.rows().where("year = {year}").read_only() }
pub fn Draft.members(self) -> Writable<Members> { Members.rows().restrict_to("year = {@year}") }

pub type Formations {}

Formations is tables.Shared {
  name = "formation"
  fixed = ["year"]
}

pub fn formations(year: Int) -> sql.Rows<Formations> {
  Formations.rows().where("year = {year}").read_only()
}

pub fn Draft.formations(self) -> Writable<Formations> {
  Formations.rows().restrict_to("year = {@year}")
}

pub type Slots {}

Slots is tables.Shared {
  name = "slot"
  fixed = ["year"]
}

pub fn slots(year: Int) -> sql.Rows<Slots> { Slots.rows().where("year = {year}").read_only() }
pub fn Draft.slots(self) -> Writable<Slots> { Slots.rows().restrict_to("year = {@year}") }

pub type Windows {}

Windows is tables.Shared {
  name = "transfer_window"
  fixed = ["year", "id"]
}

pub fn windows(year: Int) -> sql.Rows<Windows> { Windows.rows().where("year = {year}").read_only() }
pub fn Draft.windows(self) -> Writable<Windows> { Windows.rows().restrict_to("year = {@year}") }

// ## One team's rows
// A statement that's given these can't reach another team, whatever its own conditions say.

pub check TeamDraft { pub year: Int, pub team_id: Int }

pub fn Draft.team(self, team_id: Int) -> TeamDraft { TeamDraft { year: @year, team_id } }

pub fn TeamDraft.members(self) -> Writable<Members> {
  Members.rows().restrict_to("year = {@year} and team_id = {@team_id}")
}

pub fn TeamDraft.formations(self) -> Writable<Formations> {
  Formations.rows().restrict_to("year = {@year} and team_id = {@team_id}")
}

pub fn TeamDraft.slots(self) -> Writable<Slots> {
  Slots.rows().restrict_to("year = {@year} and team_id = {@team_id}")
}

// Deleting a player takes them out of every squad, so this leaves out any that another team has.
pub fn TeamDraft.placeholders(self) -> Writable<Players> {
  Players.rows().restrict_to("""
    year = {@year} and is_placeholder and not exists (
      select 1 from {members(@year)} other
      where other.player_id = player.id and other.team_id <> {@team_id})
    """)
}
