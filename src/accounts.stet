// The administrator adds the staff's accounts, and hands out their tokens.
import json { Json }
import sql { Row }
import server/auth
import server/db { Page, Tx }
import server/http { Created, SignedIn }
import server/row
import server/row_ids { Id }
import ./access { Accounts, Admin, Identity, Role }
import ./fields { Name, Paging }
import ./routes { Router }

pub fn add_routes(edit router: Router) {
  routes.query(edit router, "GET /accounts", list_accounts)
  routes.change(edit router, "POST /accounts", add_account)

  // A token is never stored, so a retry can't be sent the same one. It gets a new one.
  routes.change(edit router, "POST /accounts/:id/token", replace_token, key: :ignored)
  routes.change(edit router, "DELETE /accounts/:id/token", revoke_token)
}

data Account is Json, Row { id: Id<Accounts>, name: Text, role: Role }

fn list_accounts(_: SignedIn<Identity>, edit tx: Tx, paging: Paging) -> Page<Account> {
  fields.page<Account>(edit tx, access.accounts(), paging)
}

data NewAccount is Json { name: Name, role: Role }

fn add_account(admin: Admin, edit tx: Tx, new: NewAccount) -> Created<Account> {
  Created(row.required(tx.execute_one<Account>("""
    insert into {access.accounts_to_add(admin)} (name, role) values ({new.name}, {new.role})
    returning id, name, role
    """)))
}

fn replace_token(admin: Admin, edit tx: Tx, id: Int) -> http.Response {
  token = auth.new_token()
  access.set_token(admin, edit tx, id, token.hash)
  http.json_with_token(201, "token", token)
}

// The account stays, since its name is on what it requested, decided or signed.
fn revoke_token(admin: Admin, edit tx: Tx, id: Int) { access.set_token(admin, edit tx, id, none) }
