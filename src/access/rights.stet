// What a signed-in caller may do. A handler asks for one of these rights by its first parameter.
part of access

// The right to make a change as a release lead, who also manages the accounts.
pub check Lead { staff: Staff<Login> }

pub Lead is verbs.Caller<Login> {
  checks = ["token"]
  fn admit(take by: Staff<Login>, _given: (), edit tx: Tx) -> Lead {
    admit_write(edit tx, http.caller_of_staff(by), :not_needed)
    Lead { staff: by }
  }
}

// The right to hand out a token or remove an account. These requests take turns, or a removal could
// miss a token that was being handed out.
pub check TokenKeeper { pub lead: Lead, pub account_id: Int }

pub TokenKeeper is verbs.Caller<Login> {
  checks = ["token", "turn"]
  fn admit(take by: Staff<Login>, _given: (), edit tx: Tx) -> TokenKeeper {
    caller = http.caller_of_staff(by)
    admit_write(edit tx, caller, :at_tokens(by))
    TokenKeeper { account_id: caller.id.account_id, lead: Lead { staff: by } }
  }
}

// The right to change an edition. By the time that a handler has one, its edition was found to be a
// draft, and is locked until the transaction ends. So its edits and its release take turns, across
// all copies of the server.
pub check Draft { pub year: Int }

data InEdition { year: Int }

// A handler that takes a Draft is open to anyone who's signed in, for the edition in its path.
pub Draft is verbs.Caller<Login> {
  checks = ["token", "draft"]
  fn admit(take by: SignedIn<Login>, given: InEdition, edit tx: Tx) -> Draft {
    claim if succeeds {
      lock_draft_and_tie_key(_, result.year) returned _ or is_read_only returned true
    }

    admit_write(edit tx, by, :at_draft(given.year))
    Draft { year: given.year }
  }
}

// The edition in the path exists, and anyone who's signed in may read it.
pub check Viewed { pub year: Int, pub previous_year: Int? }

pub Viewed is verbs.Caller<Login> {
  checks = ["edition"]
  fn admit(take _by: SignedIn<Login>, given: InEdition, edit tx: Tx) -> Viewed {
    edition = error.found(tx.find<EditionState>(editions(), given.year))
    Viewed { year: edition.year, previous_year: edition.previous_year }
  }
}

// ## Admitting a write

// What a write waits its turn at, besides its caller's account.
type Turn = not_needed | at_tokens(Staff<Login>) | at_draft(Int)

// Every write's checks and locks, in the order that keeps them from deadlocking.
//
// Before it reads a large body, the library admits the caller an extra time, in a read-only
// transaction, and gives that right to no handler. Nothing can be locked or saved there, and a
// refusal would come before the library had looked for a retry. So all of this waits for the
// request's own transaction.
fn admit_write(edit tx: Tx, caller: SignedIn<Login>, turn: Turn) {
  needs_a_lock = caller.id.token_hash is not none or turn is not :not_needed
  if needs_a_lock and is_read_only(edit tx) { return }

  // Whoever has the turn at tokens may need this caller's account, so that can't be held yet.
  if turn is :at_tokens(lead) { lock_admins_row(edit tx, lead) }
  hold_token(edit tx, caller)
  if turn is :at_draft(year) { _ = lock_draft_and_tie_key(edit tx, year) }
}

pub fn is_read_only(edit tx: Tx) -> Bool {
  row.required(tx.one<Bool>("select current_setting('transaction_read_only')::boolean"))
}

fn lock_admins_row(edit tx: Tx, lead: Staff<Login>) {
  all = Accounts.whole().for_staff(lead)
  _ = row.required(tx.one<Int>("select id from {all} where id = {admin_id} for no key update"))
}

// A token can be replaced, or its account removed, after it has signed a request in. So each write
// checks it again, and locks its account until the commit. Shared locks could overlap forever, and
// keep a new token or a removal waiting. The admin's token is a setting, so no request can end it.
pub fn hold_token(edit tx: Tx, caller: SignedIn<Login>) {
  hash = caller.id.token_hash else return
  held = tx.one<Int>("""
    select id from {Accounts.writable(caller.owner())} where token_hash = {hash} for no key update
    """)

  if held is none {
    fail error.new(
      401,
      "This token has been replaced, or its account removed.",
      code: "token_replaced",
    )
  }
}
