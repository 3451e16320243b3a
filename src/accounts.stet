// Signing in, and the accounts that administrators manage.
import error
import json { Json }
import unicode
import server/account { Password }
import server/db { Tx }
import server/http { Anyone, NoLimit, Request, Response, SignedIn, Staff }
import server/members
import server/members_sql
import server/verbs { Verbs }
import ./access { Role, accounts }

pub fn add_routes(edit router: http.Router<Text>) {
  router.with(members.slow, group => {
    group.write("POST /login", log_in)
    group.write("POST /password", change_password)
    group.write("POST /operators", add_operator)
  })

  router.write("POST /logout", log_out)
  router.read("GET /operators", list_operators)
  router.change("POST /operators/:id/disable", disable_operator)
}

data Account is Json { id: Text, name: Text, role: Role, disabled: Bool }

fn Account.of(member: members.Member) -> Account {
  role = if member.role >= Int(Role.administrator) { Role.administrator } else { Role.operator }
  Account { id: member.id, name: member.name, role, disabled: member.disabled }
}

fn account_reply(status: u16, member: members.Member) -> Response {
  http.json(status, json.encode(Account.of(member)))
}

fn log_in(_: Anyone<NoLimit>, request: Request) -> Response {
  login = members.login_in(request, "name")
  members.log_in(request, login, accounts, (_, member) => account_reply(200, member))
}

fn log_out(caller: SignedIn<Text>, request: Request) -> Response {
  members.log_out(request, caller, accounts)
}

data PasswordChange is Json { old_password: Password, new_password: Password }

// This ends all of the caller's sessions, and the reply has the token of a new one.
fn change_password(caller: SignedIn<Text>, request: Request, change: PasswordChange) -> Response {
  members.new_password(
    request,
    caller,
    change.old_password,
    change.new_password,
    accounts,
    (_, member) => account_reply(200, member),
  )
}

// The account is added in the administrator's own transaction, which fails once their session has
// ended. `members.sign_up` is for public routes, and wouldn't check that.
fn add_operator(_: Staff<Text>, request: Request) -> Response {
  (name, password) = (account.text_in(request, "name"), account.text_in(request, "password"))
  is_own_name = unicode.name_key(password) == unicode.name_key(name)
  error.check(not is_own_name, "a password can't be the operator's name", code: "bad_password")

  hash = members.hash_password(password, accounts)
  added = db.transaction(tx => members.add_account(edit tx, name, hash, accounts).to_member())
  account_reply(201, added)
}

data AccountList is Json { items: List<Account> }

fn list_operators(_: Staff<Text>) -> AccountList {
  AccountList { items: members_sql.list().items.map(member => Account.of(member)) }
}

// An account is never removed, since the audit view names it.
fn disable_operator(admin: Staff<Text>, edit tx: Tx, id: Str) {
  members.disable(edit tx, id, access.permission_to_disable(admin, id), accounts)
}
