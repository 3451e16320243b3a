// Signing in, and the accounts that administrators manage.
import error
import json { Json }
import unicode
import server/account { Password }
import server/db { Tx }
import server/http { Anyone, NoLimit, Request, Response, SignedIn, Staff }
import server/members
import server/members_sql
import server/verbs { Verbs }
import ./access { Role, accounts }

pub fn add_routes(edit router: http.Router<Text>) {
  router.with(members.slow, group => {
    group.write("POST /login", log_in)
    group.write("POST /password", change_password)
    group.write("POST /operators", add_operator)
  })

  router.write("POST /logout", log_out)
  router.read("GET /operators", list_operators)
  router.write("POST /operators/:id/disable", disable_operator)
}

data Account is Json {
  id: Text,
  name: Text,
  role: Role,
  disabled: Bool,
  must_change_password: Bool,
}

fn accounts_of(edit tx: Tx, shown: [members.Member]) -> List<Account> {
  must_change = Set.of(tx.all<Text>("select operator_id from {access.first_passwords_of(shown)}"))
  shown.map(member => Account {
    id: member.id,
    name: member.name,
    role: access.role_of(member),
    disabled: member.disabled,
    must_change_password: must_change.has(member.id),
  })
}

fn account_reply(edit tx: Tx, status: u16, member: members.Member) -> Response {
  http.json(status, json.encode(accounts_of(edit tx, [member])[0]))
}

fn log_in(_: Anyone<NoLimit>, request: Request) -> Response {
  login = members.login_in(request, "name")
  members.log_in(request, login, accounts, (tx, member) => account_reply(edit tx, 200, member))
}

fn log_out(caller: SignedIn<Text>, request: Request) -> Response {
  members.log_out(request, caller, accounts)
}

// These are Texts because a `Password` can't be compared.
data PasswordChange is Json { old_password: Text, new_password: Text }

// A password is hashed in its NFC form, so it's the same one however its accents are encoded.
fn PasswordChange.is_different(self) -> Bool {
  unicode.nfc(@old_password) != unicode.nfc(@new_password)
}

// Call this in the transaction that saves the change, once the old password has been checked.
fn retire_first_password(edit tx: Tx, caller: SignedIn<Text>, change: PasswordChange) {
  was_first = tx.execute_and_count("delete from {access.own_first_password(caller.owner())}") > 0
  if was_first and not change.is_different() {
    fail error.bad_request("choose a password other than your first", code: "bad_password")
  }
}

// This ends all of the caller's sessions, and the reply has the token of a new one.
fn change_password(caller: SignedIn<Text>, request: Request, change: PasswordChange) -> Response {
  (old_password, new_password) = (Password(change.old_password), Password(change.new_password))
  members.new_password(request, caller, old_password, new_password, accounts, (tx, member) => {
    retire_first_password(edit tx, caller, change)
    account_reply(edit tx, 200, member)
  })
}

// The account is added in the administrator's own transaction, which fails once their session has
// ended. `members.sign_up` is for public routes, and wouldn't check that.
fn add_operator(admin: Staff<Text>, request: Request) -> Response {
  (name, password) = (account.text_in(request, "name"), account.text_in(request, "password"))
  is_own_name = unicode.name_key(password) == unicode.name_key(name)
  error.check(not is_own_name, "a password can't be the operator's name", code: "bad_password")

  hash = members.hash_password(password, accounts)
  db.transaction(tx => {
    added = members.add_account(edit tx, name, hash, accounts)
    tx.execute("""
      insert into {access.own_first_password(added.owner())} (set_at, chosen_by)
      values (now(), {admin.id})
      """)

    account_reply(edit tx, 201, added.to_member())
  })
}

data AccountList is Json { items: List<Account> }

fn list_operators(_: Staff<Text>) -> AccountList {
  everyone = members_sql.list().items
  AccountList { items: db.snapshot(tx => accounts_of(edit tx, everyone)) }
}

// An account is never removed, since the audit view names it. An administrator could still sign in
// with a first password that they chose, so those accounts are disabled with theirs.
fn disable_operator(admin: Staff<Text>, id: Str) {
  // No role ever changes, so this needn't be read in the transaction.
  known = access.first_passwords_known_to(error.found(members_sql.get(id)))
  db.transaction(tx => {
    members.disable(edit tx, id, access.permission_to_disable(admin, id), accounts)
    for operator in tx.all<Text>("select operator_id from {known} order by operator_id") {
      members.disable(edit tx, operator, access.permission_to_disable(admin, operator), accounts)
    }
  })
}
