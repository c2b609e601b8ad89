// Players' ids come from a counter and not a sequence, so that a repair can number its placeholders
// without asking the database. The draft's lock protects it, and a new draft's starts above every
// id that has been saved (database.stet).
part of access

pub fn next_player_id(edit tx: Tx, year: Int) -> Int {
  row.required(tx.one<Int>("select next_player_id from {editions()} where year = {year}"))
}

pub fn set_next_player_id(edit tx: Tx, draft: Draft, id: Int) {
  tx.must_change("update {Editions.rows()} set next_player_id = {id} where year = {draft.year}")
}
