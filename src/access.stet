// Who is calling, and which rows they may reach. A statement takes each table from one of these
// functions, and the library adds the owner's condition, so a handler can't forget it.
import error
import json { Json }
import sql
import server/auth
import server/db { Tx }
import server/db_group
import server/http { SignedIn, Staff }
import server/members
import server/members_sql
import server/tables
import server/verbs
import ./audit { Import, ImportedLine, ImportedTotal }
import ./currencies { Currency }
import ./partners { Partner }

// ## Callers

// In order of rank, since the library knows a role by its number. An administrator is its `Staff`.
pub type Role = operator | administrator
pub Role is Json

pub fn role_of(member: members.Member) -> Role {
  if member.role >= Int(Role.administrator) { :administrator } else { :operator }
}

// Desks are shared, so a session that's left behind soon ends by itself.
pub const accounts = members_sql.Accounts {
  options: members.Options { lifetime: 12h, idle_timeout: 30m, record_devices: true },
}

// A session can end while a body is arriving, so it only counts once the whole request is here. For
// `:down`, the server reads the body and asks again. A stranger is refused without that wait.
pub fn identify_caller(request: http.SignInRequest) -> auth.SignIn<Text> {
  caller = members_sql.identify_caller(request, accounts)
  if caller is :known(_) and request.with_body() is none { :down } else { caller }
}

// Someone who may upload. An administrator chose each operator's first password, so until it's
// replaced, the audit view couldn't say which of the two had imported a batch.
pub check Uploader { pub readonly caller: SignedIn<Text> }

pub Uploader is verbs.Caller<Text> {
  checks = ["own password"]

  fn admit(take by: SignedIn<Text>, _: (), edit tx: Tx) -> Uploader {
    if tx.one<Text>("select operator_id from {FirstPasswords.readable(by.owner())}") is not none {
      fail error.forbidden("change your first password before you upload", code: "first_password")
    }

    Uploader { caller: by }
  }
}

// An administrator may disable anyone else. The library's `as_staff` wouldn't cover their peers.
// Whoever does it is still enabled afterward, since a write fails once its session has ended.
pub fn permission_to_disable(admin: Staff<Text>, id: Str) -> members.Permission {
  claim succeeds == (id != admin.id)

  if id == admin.id { fail error.forbidden(code: "outranked") }
  members.allowed_by_app()
}

// ## Tables

pub type FirstPasswords {}

FirstPasswords is tables.OfMember {
  name = "first_password"
  member_column = "operator_id"
}

pub fn own_first_password(operator: auth.Owner) -> sql.Writable<FirstPasswords> {
  FirstPasswords.writable(operator)
}

pub data FirstPassword is sql.Row { operator_id: Text }

// Whoever is shown an account may also see whether it still has its first password.
pub fn first_passwords_of(shown: [members.Member]) -> sql.Rows<FirstPassword> {
  ids = shown.map(member => copy member.id)
  FirstPasswords.whole().any_owner_read<FirstPassword>("operator_id = any({ids})")
}

// If nothing recorded who chose a first password, any administrator may have.
pub fn first_passwords_known_to(member: members.Member) -> sql.Rows<FirstPassword> {
  is_admin = role_of(member) is :administrator
  FirstPasswords.whole().any_owner_read<FirstPassword>(
    "chosen_by = {member.id} or (chosen_by is null and {is_admin})"
  )
}

pub type Currencies {}

Currencies is tables.Unowned {
  name = "currency"
  Public = Currency
}

pub fn currencies() -> sql.Rows<Currency> { Currencies.readable() }

pub fn currencies_to_change(admin: Staff<Text>) -> sql.Writable<Currencies, sql.Everyone> {
  Currencies.whole().for_staff(admin)
}

pub type Partners {}

Partners is tables.Unowned {
  name = "partner"
  Public = Partner
}

pub fn partners() -> sql.Rows<Partner> { Partners.readable() }

pub fn partners_to_change(admin: Staff<Text>) -> sql.Writable<Partners, sql.Everyone> {
  Partners.whole().for_staff(admin)
}

pub type Uploads {}

Uploads is tables.OfMember {
  name = "upload"
  member_column = "operator_id"
}

// Only the operator who was shown an upload can reach it.
pub fn own_uploads(operator: SignedIn<Text>) -> sql.Writable<Uploads> {
  Uploads.writable(operator.owner())
}

// Everyone's, with no caller. package.stet lets only cleanup.stet call this.
pub fn uploads_for_job() -> sql.Writable<Uploads, sql.Everyone> { Uploads.whole().shared() }

pub type Batches {}

Batches is tables.OfMember {
  name = "batch"
  member_column = "operator_id"
}

pub type Totals {}

Totals is tables.OfParent {
  Parent = Batches
  name = "batch_total"
  parent_column = "batch_id"
}

pub type Lines {}

Lines is tables.OfParent {
  Parent = Batches
  name = "batch_line"
  parent_column = "batch_id"
}

// A void has no one owner, since it's an administrator's record about anyone's batch.
pub type Voids {}
Voids is tables.Shared { name = "batch_void" }

pub fn own_batches(operator: SignedIn<Text>) -> sql.Rows<Batches> {
  Batches.readable(operator.owner())
}

pub fn totals_for_admin(admin: Staff<Text>) -> sql.Rows<Totals> {
  Totals.whole(Batches.whole()).for_staff(admin).read_only()
}

pub fn voids_to_add(_admin: Staff<Text>) -> sql.Writable<Voids, sql.Everyone> { Voids.rows() }

// This is the only way to write a batch, and it's always in the caller's own name.
pub fn tables_of_own_batches(operator: SignedIn<Text>) -> db_group.OwnedTables {
  me = operator.owner()
  db_group.owned_tables(Batches.writable(me))
    .with_table(Totals.under(Batches.as_parents(me)).writable())
    .with_table(Lines.under(Batches.as_parents(me)).writable())
}

// A reference is taken for the whole team, whoever imported it.
pub type TakenReferences {}
TakenReferences is tables.Shared { name = "taken_reference" }

pub fn taken_references(_viewer: SignedIn<Text>) -> sql.Rows<TakenReferences> {
  TakenReferences.rows().read_only()
}

// package.stet lets only ledger.stet call this.
pub fn taken_references_to_change() -> sql.Writable<TakenReferences, sql.Everyone> {
  TakenReferences.rows()
}

// A void has to find a skipped line in anyone's batch.
pub type Skips {}
Skips is tables.Shared { name = "batch_skip" }

// package.stet lets only ledger.stet call this.
pub fn skips_to_add() -> sql.Writable<Skips, sql.Everyone> { Skips.rows() }

// ## The audit view
// The operators are one team, so whoever is signed in may read every committed batch.

pub fn imports(_viewer: SignedIn<Text>) -> sql.Rows<Import> {
  Batches.whole().any_owner_read<Import>("true")
}

pub fn imported_totals(_viewer: SignedIn<Text>) -> sql.Rows<ImportedTotal> {
  Totals.whole(Batches.whole()).any_owner_read<ImportedTotal>("true")
}

pub fn imported_lines(_viewer: SignedIn<Text>) -> sql.Rows<ImportedLine> {
  Lines.whole(Batches.whole()).any_owner_read<ImportedLine>("true")
}

pub fn skipped_lines(_viewer: SignedIn<Text>) -> sql.Rows<Skips> { Skips.rows().read_only() }

pub fn voids(_viewer: SignedIn<Text>) -> sql.Rows<Voids> { Voids.rows().read_only() }

pub fn operator_names(_viewer: SignedIn<Text>) -> sql.Rows<members_sql.MemberName> {
  members_sql.member_names()
}
