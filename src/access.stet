// Who is calling, and which rows they may reach. A statement takes each table from one of these
// functions.

import error
import json { Json }
import keys
import sql { Row }
import server/auth
import server/db { Tx }
import server/http { SignedIn, Staff }
import server/tables

// ## Callers

// In order of rank, since the library knows a role by its number.
pub type Role = editor | lead
pub Role is Json
pub Role is Row

// A release lead, who also manages the accounts.
pub type Lead = Staff<Text>

// The first migration adds this account, which is a lead.
const admin_id: Str = "1"

data TokenOwner is Row { id: Int, role: Role }

// The admin's token is a setting. Every other is stored, as its hash.
pub fn sign_in(request: http.SignInRequest, admin_token: keys.Key) -> auth.SignIn<Text> {
  proof = auth.verify_key("ADMIN_TOKEN", request.bearer(), admin_token) catch e {
    return auth.key_unavailable(e)
  }

  if proof is not none {
    return auth.by_proof_lookup(proof, _ => :found(copy admin_id, Int(Role.lead)))
  }

  auth.by_hash(request.bearer(), hash => {
    owner = Accounts.whole().find_by_token<TokenOwner>("token_hash", hash) else return :unknown
    :found("{owner.id}", Int(owner.role))
  })
}

// ## Editions

// The right to change an edition. It was found to be a draft, and is locked until the transaction
// ends. So its edits and its release take turns, across all copies of the server.
pub check Draft { pub year: Int }

data EditionState is Row { year: Int, released_at: Moment? }

pub fn lock_draft(edit tx: Tx, year: Int) -> Draft {
  edition = error.found(
    tx.one<EditionState>(
      "select year, released_at from {Editions.rows()} where year = {year} for no key update"
    )
  )

  if edition.released_at is not none {
    fail error.conflict("The {year} edition is released, and can't change.", code: "released")
  }

  Draft { year }
}

// ## Tables

pub type Accounts {}

Accounts is tables.OfMember {
  name = "account"
  member_column = "id"
}

pub fn accounts_for(lead: Lead) -> sql.Writable<Accounts, sql.Everyone> {
  Accounts.whole().for_staff(lead)
}

pub type Editions {}

Editions is tables.Shared {
  name = "edition"
  fixed = ["year"]
}

pub fn editions() -> sql.Rows<Editions> { Editions.rows().read_only() }

pub fn editions_for(_: Lead) -> sql.Writable<Editions, sql.Everyone> { Editions.rows() }
