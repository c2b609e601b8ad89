// The draft's lock, which every write to an edition takes.
part of access

data EditionState { year: Int, previous_year: Int?, released_at: Moment? }
EditionState is Row { keyed_by = ["year"] }

// Refuses an edition that doesn't exist or has been released. Nothing does just one of the two
// steps, or an edit's key could outlast its draft.
pub fn lock_draft_and_tie_key(edit tx: Tx, year: Int) -> Draft {
  draft = lock_draft(edit tx, year)
  tie_key(edit tx, draft)
  draft
}

fn lock_draft(edit tx: Tx, year: Int) -> Draft {
  edition = error.found(
    tx.one<EditionState>("select * from {Editions.rows()} where year = {year} for no key update")
  )

  if edition.released_at is not none {
    fail error.conflict("The {year} edition is released, and can't change.", code: "released")
  }

  Draft { year }
}

// The request's idempotency key now goes with this draft, so a discard frees it (database.stet).
fn tie_key(edit tx: Tx, draft: Draft) {
  _ = tx.one<Text>("select set_config('roster.draft_year', {draft.year}::bigint::text, true)")
}
