// Release leads list, add and remove accounts, and hand out their tokens.
import error
import json { Json }
import sql { Row }
import server/auth
import server/db { Page, Tx }
import server/http { Created, Staff }
import server/owned
import server/row
import server/verbs { Verbs }
import ./access { Lead, Login, Role, TokenKeeper }
import ./inputs { AccountName, NoBody }
import ./replies { Added }

pub fn add_routes(edit router: http.Router<Login>) {
  claim before http.Router.adds(_, route, _) { route.entry is :staff }

  router.query("GET /accounts", list)
  router.change("POST /accounts", add_account)
  router.change("DELETE /accounts/:id", remove)

  // A reply that has a token is never stored, so its retry gets 409 `already_done`.
  router.change("POST /accounts/:id/token", replace_token)
}

data Account is Json, Row { id: Int, name: Text, role: Role, has_token: Bool }

// The admin's token is a setting, so it isn't stored.
fn list(lead: Staff<Login>, edit tx: Tx, paging: owned.Wanted<500>) -> Page<Account> {
  rows: sql.Rows<Account> = """
    select id, name, role, (id = {access.admin_id} or token_hash is not null) as has_token
    from {access.accounts(lead)}
    """

  tx.page<Account>(rows, "id", paging.page())
}

data NewAccount is Json { name: AccountName, role: Role }

fn add_account(lead: Lead, edit tx: Tx, new: NewAccount) -> Created<Added> {
  Created(row.required(tx.execute_one<Added>("""
    insert into {access.accounts_for(lead)} (name, role) values ({new.name}, {new.role})
    returning *
    """)))
}

// The id came from a sequence, so it's never used again. Each statement waits for any write that
// holds a token that it ends.
fn remove(keeper: TokenKeeper, edit tx: Tx, id: Int, _: NoBody) {
  refuse_admin(id)
  accounts = access.accounts_for(keeper.lead)
  tx.must_change("delete from {accounts} where id = {id}")
  tx.execute("""
    update {accounts} set token_hash = null, token_sources = default where {id} = any(token_sources)
    """)
}

// The account's last token stops working. `must_change` fails with 404 if no row matches.
fn replace_token(keeper: TokenKeeper, edit tx: Tx, id: Int, _: NoBody) -> http.Response {
  refuse_admin(id)
  accounts = access.accounts_for(keeper.lead)
  sources = tx.all<Int>("""
    select distinct unnest(token_sources || id) from {accounts} where id = {keeper.account_id}
    """)

  token = auth.new_token()
  tx.must_change("""
    update {accounts} set token_hash = {token.hash}, token_sources = {sources}::bigint[]
    where id = {id}
    """)

  http.json_with_token(201, "token", token)
}

fn refuse_admin(id: Int) {
  if id == access.admin_id {
    fail error.conflict("To end the admin's token, change ADMIN_TOKEN.", code: "admin_token")
  }
}
