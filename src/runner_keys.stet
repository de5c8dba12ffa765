// The keys that runners upload with. Each is for one project, and is shown only when it's made.
import json { Json }
import server/account { Password }
import server/api_keys_sql { Key }
import server/auth
import server/db { Page, Tx }
import server/http { Request, Response }
import server/idempotency_sql
import server/members
import server/members_sql
import server/owned
import server/verbs { Verbs }
import ./access { Engineer }
import ./database { accounts }

pub fn add_routes(edit router: http.Router<Text>) {
  router.read("GET /projects/:project/keys", list_keys)
  router.change("DELETE /projects/:project/keys/:id", revoke_key)
  router.with(members.slow, slow => slow.write("POST /projects/:project/keys", add_key))
}

data NewKey is Json { label: Text, password: Password }

// A key outlasts the session that makes it, so a stolen session mustn't be enough.
fn add_key(engineer: Engineer, request: Request, new: NewKey) -> Response {
  members.confirm_caller(request, engineer.caller, new.password, accounts)
  options = api_keys_sql.Options { sessions: accounts.sessions(), scopes: [access.upload_scope] }
  idempotency_sql.write(request, engineer.caller, tx => {
    token = auth.new_prefixed_token("runner_")
    rights = api_keys_sql.Rights.scoped(engineer.project, [access.upload_scope])
    key = api_keys_sql.add(edit tx, engineer.caller, new.label, token, options, rights)
    http.json(201, json.encode(key)).with_token("key", token)
  })
}

fn list_keys(engineer: Engineer, paging: owned.Wanted<100>) -> Page<Key> {
  api_keys_sql.list(engineer.project, paging.page(), members_sql.account_of)
}

fn revoke_key(engineer: Engineer, edit tx: Tx, id: Str) {
  api_keys_sql.revoke(edit tx, engineer.project, id)
}
