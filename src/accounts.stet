// Engineers' accounts. The admin adds and disables them.
import json { Json }
import server/account { Password }
import server/api_keys_sql
import server/db { Tx }
import server/http { Anyone, NoLimit, Request, Response, SignedIn, Staff }
import server/members
import server/verbs { Verbs }
import ./database { accounts }

pub fn add_routes(edit router: http.Router<Text>) {
  router.write("POST /logout", log_out)
  router.change("POST /accounts/:id/disable", disable)

  // These hash a password, so they get a longer time limit.
  router.with(members.slow, group => {
    group.write("POST /login", log_in)
    group.write("POST /password", change_password)
    group.write("POST /accounts", add_account)
  })
}

// server/members slows down a guesser by itself.
fn log_in(_: Anyone<NoLimit>, request: Request) -> Response {
  members.log_in_by_name(request, accounts)
}

fn log_out(caller: SignedIn<Text>, request: Request) -> Response {
  members.log_out(request, caller, accounts)
}

data PasswordChange is Json { old_password: Password, new_password: Password }

fn change_password(caller: SignedIn<Text>, request: Request, change: PasswordChange) -> Response {
  members.new_password(
    request,
    caller,
    change.old_password,
    change.new_password,
    accounts,
    (tx, member) => {
      revoke_keys(edit tx, caller.id)
      member.to_response()
    },
  )
}

fn add_account(_: Staff<Text>, request: Request) -> Response {
  login = members.login_in(request, "name")
  members.sign_up(request, login, accounts, (_, added) => added.to_member().to_response(201))
}

fn disable(admin: Staff<Text>, edit tx: Tx, id: Str) {
  members.disable(edit tx, id, members.as_staff(admin), accounts)
  revoke_keys(edit tx, id)
}

// The library would refuse these keys' next calls anyway. Revoking them also stops an upload that's
// under way.
fn revoke_keys(edit tx: Tx, maker: Str) { api_keys_sql.revoke_member_keys(edit tx, maker) }
