// An edition is one year's roster. It's a draft until a lead releases it.
import error
import json { Json }
import sql { Row }
import server/db { Page, Tx }
import server/http { Created, SignedIn }
import server/owned
import server/row
import server/verbs { Verbs }
import ./access { Lead, Login }
import ./inputs { NoBody }
import ./roster
import ./unfinished

pub fn add_routes(edit router: http.Router<Login>) {
  claim before http.Router.adds(_, route, _) { route.entry is :staff or not route.writes }

  router.read("GET /editions", list)
  router.query("GET /editions/:year", show)
  router.change("POST /editions/:year/release", release)

  // These write every row of an edition.
  router.with(http.Options { time_limit: 5m }, whole => {
    whole.change("POST /editions", start)
    whole.change("DELETE /editions/:year", discard)
  })
}

type Year = Int where 1 <= it <= 9999

data Edition { year: Int, previous_year: Int?, released_at: Moment? }
Edition is Json { writes_null = true }
Edition is Row { keyed_by = ["year"] }

fn list(_: SignedIn<Login>, paging: owned.Wanted<100>) -> Page<Edition> {
  db.page<Edition>(access.editions(), "year", paging.page())
}

fn show(_: SignedIn<Login>, edit tx: Tx, year: Int) -> Edition {
  error.found(tx.find<Edition>(access.editions(), year))
}

data NewEdition is Json { year: Year }

// If two leads start one at once, the table's unique indexes refuse the second with 409.
fn start(lead: Lead, edit tx: Tx, new: NewEdition) -> Created<Edition> {
  // Even a draft with nothing to copy has this request's key tied to it.
  claim if succeeds { access.lock_draft_and_tie_key returned _ }

  editions = access.editions_for(lead)
  latest = tx.one<Edition>("select * from {editions} order by year desc limit 1")
  if latest is some(previous) {
    if previous.released_at is none {
      fail error.conflict("The {previous.year} edition is still a draft.", code: "draft_open")
    }

    if new.year <= previous.year {
      fail error.conflict("The year has to be after {previous.year}.", code: "year_too_early")
    }
  }

  started = row.required(tx.execute_one<Edition>("""
    insert into {editions} (year, previous_year) values ({new.year}, {latest?.year}) returning *
    """))

  draft = access.lock_draft_and_tie_key(edit tx, new.year)
  if latest is some(previous) { roster.copy_from(edit tx, draft, previous.year) }
  Created(started)
}

data ReleaseOptions is http.Query { allow_unfinished: Bool = false }

fn release(lead: Lead, edit tx: Tx, year: Int, options: ReleaseOptions, _: NoBody) -> Edition {
  draft = access.lock_draft_and_tie_key(edit tx, year)
  if not options.allow_unfinished and unfinished.has_any(edit tx, year) {
    fail error.conflict(
      "Some teams use placeholders or have no formation. To release anyway, add ?allow_unfinished=true.",
      code: "unfinished",
    )
  }

  row.required(tx.execute_one<Edition>("""
    update {access.editions_for(lead)} set released_at = now() where year = {draft.year}
    returning *
    """))
}

fn discard(lead: Lead, edit tx: Tx, year: Int, _: NoBody) {
  draft = access.lock_draft_and_tie_key(edit tx, year)
  tx.must_change("delete from {access.editions_for(lead)} where year = {draft.year}")
}
