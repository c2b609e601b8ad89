// The draft's lock, which every write to an edition takes.
part of access

data EditionState { year: Int, previous_year: Int?, released_at: Moment? }
EditionState is Row { keyed_by = ["year"] }

pub fn lock_draft(edit tx: Tx, year: Int) -> Draft {
  if is_read_only(edit tx) { return Draft { year } }
  edition = error.found(
    tx.one<EditionState>("select * from {Editions.rows()} where year = {year} for no key update")
  )

  if edition.released_at is not none {
    fail error.conflict("The {year} edition is released, and can't change.", code: "released")
  }

  // The request's idempotency key now goes with this draft, so a discard frees it (database.stet).
  _ = tx.one<Text>("select set_config('roster.draft_year', {year}::bigint::text, true)")
  Draft { year }
}
