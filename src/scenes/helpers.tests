// What the scenes in this folder share. A scene runs the real server beside an empty database, on a
// simulated network and clock.
import json
import keys { FakeKeys }
import multipart { Part }
import sql
import server/db { Schema }
import server/scenarios { Call, Reply, TestClient, anonymous, as_user, kill, start, wait }
import server/test_db
import ../database
import ../main

// ## The server

// The test database accepts any client, so its password is empty.
pub fn database_key() -> FakeKeys { FakeKeys.with_keys([("DATABASE_URL", "".bytes)]) }

pub const admin_settings: [Str] = ["ADMIN_NAME=root", "ADMIN_PASSWORD=the password of root"]

pub fn with_server(scene: fn()) {
  inserts: List<Sql> = ["insert into currency values ('USD', 2), ('JPY', 0)"]
  test_db.run(
    main.main,
    database.Migrations.steps,
    settings: admin_settings,
    inserts: inserts,
    scene,
  )
}

pub fn with_partners(scene: fn()) {
  with_server(() => {
    root = admin()
    for code in ["ACME", "BETA"] { expect record_partner(root, code).status() == 200 }
    scene()
  })
}

pub const file_a: Str = "INV-1,USD,1234.5\nINV-2,USD,-0.07"

// This has both of file A's payments, and two more.
pub const file_b: Str = "INV-1,USD,1234.50\nINV-3,USD,10\nINV-2,USD,-0.07\nINV-4,JPY,5"

// Gives the scene ann, and the id of the batch in which she has imported file A for ACME.
pub fn with_batch_a(scene: fn(TestClient, Int)) {
  with_partners(() => {
    expect record(admin(), "EUR", 2).status() == 200
    ann = add_operator("ann")
    scene(ann, import_batch(ann, file_a, "ACME"))
  })
}

// Time passes quickest while the server is off.
pub fn restart_after(pause: Duration) {
  kill()
  wait(pause)
  start([])
}

pub fn restart_with_admin(name: Str) {
  start(["ADMIN_NAME={name}", "ADMIN_PASSWORD=the password of {name}"])
}

// ## Accounts

pub fn with_password(name: Str, password: Str) -> Text {
  json.object().text("name", name).text("password", password).finish()
}

pub fn credentials(name: Str) -> Text { with_password(name, "the password of {name}") }

pub fn password_change(before: Str, after: Str) -> Text {
  json.object().text("old_password", before).text("new_password", after).finish()
}

// With no password, it sends the account's usual one.
pub fn try_log_in(name: Str, password: Str? = none) -> Reply {
  body = if password is some(given) { with_password(name, given) } else { credentials(name) }
  anonymous().post("/login", body)
}

pub fn log_in(name: Str) -> TestClient { as_user(name).with_login(try_log_in(name)) }

pub fn admin() -> TestClient { log_in("root") }

// Returns a session that was begun with that password.
pub fn add_with_first_password(name: Str, password: Str) -> TestClient {
  added = admin().post("/operators", with_password(name, password))
  expect added.status() == 201 and must_change(added)
  signed_in = try_log_in(name, password)
  expect must_change(signed_in)
  as_user(name).with_login(signed_in)
}

pub fn add_operator(name: Str) -> TestClient {
  change = password_change("a first password", "the password of {name}")
  as_user(name)
    .with_login(add_with_first_password(name, "a first password").post("/password", change))
}

pub fn id_of(name: Str) -> Text {
  at = column("select name from st_member order by id").find(name) else panic("it has an account")
  column("select id from st_member order by id")[at]
}

pub fn disable(client: TestClient, name: Str) -> Reply {
  client.post("/operators/{id_of(name)}/disable", "")
}

pub fn is_signed_in(client: TestClient) -> Bool {
  status = client.get("/currencies").status()
  expect status == 200 or status == 401
  status == 200
}

pub fn must_change(account: Reply) -> Bool { account.json_at("must_change_password") == "true" }

// ## Requests

pub fn record(client: TestClient, code: Str, exponent: Int) -> Reply {
  client.put("/currencies/{code}", json.object().int("exponent", exponent).finish())
}

pub fn record_partner(client: TestClient, code: Str) -> Reply { client.put("/partners/{code}", "") }

pub fn file_part(content: Str) -> Part { :file("file", "acme.csv", "text/csv", content.bytes) }

// Returns an upload that hasn't been sent yet. Its parts have to be text.
pub fn form_request(client: TestClient, parts: [Part]) -> Call {
  form = multipart.encode(parts) catch _ { panic("a test's form is well formed") }
  body = form.body.utf8() else panic("a test's form is text")
  client.with_header("content-type", form.content_type).new_request("POST", "/uploads", body)
}

pub fn send_form(client: TestClient, parts: [Part]) -> Reply { form_request(client, parts).send() }

// The file has a column for references if it's for a partner.
pub fn upload(client: TestClient, lines: Str, partner: Str? = none, skip: Bool = false) -> Reply {
  header = if partner is none { "currency,amount" } else { "reference,currency,amount" }
  file = "{header}\n{lines}\n"
  var parts = List<Part>()
  parts.push(file_part(file))
  if partner is some(code) { parts.push(:field("partner", code)) }
  if skip { parts.push(:field("skip_imported", "true")) }
  send_form(client, parts)
}

pub fn upload_id(client: TestClient, lines: Str, partner: Str? = none, skip: Bool = false) -> Int {
  upload(client, lines, partner, skip).int_at("id")
}

pub fn commit(client: TestClient, id: Int) -> Reply { client.post("/uploads/{id}/commit", "") }

pub fn import_batch(
  client: TestClient,
  lines: Str,
  partner: Str? = none,
  skip: Bool = false,
) -> Int {
  commit(client, upload_id(client, lines, partner, skip)).int_at("id")
}

pub fn void(client: TestClient, id: Int, reason: Str = "sent in error") -> Reply {
  client.post("/batches/{id}/void", json.object().text("reason", reason).finish())
}

pub fn payments(client: TestClient, partner: Str, reference: Str) -> Reply {
  client.get("/partners/{partner}/payments?reference={reference.percent_encode()}")
}

// ## Replies

pub fn is_refused(reply: Reply, status: Int, code: Str) -> Bool {
  reply.status() == status and reply.text_at("code") == code
}

// Gives each line's minor units, its reason or "skipped", and the line or the batch that it points
// to.
pub fn outcomes(reply: Reply) -> List<Text> {
  json.parse(reply.body).at("lines").items().map(line => {
    var outcome = line.at("minor_units").opt_text()
      else line.at("reason").opt_text()
      else line.at("status").text()
    if line.at("first_line").opt_int() is some(number) { outcome += " on line {number}" }
    if line.at("batch_id").opt_int() is some(id) { outcome += " in batch {id}" }
    outcome
  })
}

pub fn counts(reply: Reply) -> (Int, Int?) {
  (reply.int_at("line_count"), json.parse(reply.body).at("skipped_count").opt_int())
}

pub fn ids_in(reply: Reply, field: Str) -> List<Int> {
  List.filled_by(reply.int_at("items.size"), at => reply.int_at("items.{at}.{field}"))
}

// Reads a voided batch's `skipped_by`, which has to be left out if it's empty.
pub fn skipped_by(batch: Reply) -> List<Int> {
  expect batch.status() == 200 and batch.text_at("voided.by") == "root"
  if not batch.body.contains(`"skipped_by"`) { return [] }
  count = batch.int_at("voided.skipped_by.size")
  expect count > 0
  List.filled_by(count, at => batch.int_at("voided.skipped_by.{at}"))
}

// ## The database

pub fn column(query: Sql) -> List<Text> { test_db.rows(query).map(row => row[0] else "null") }

pub fn uploads_kept() -> Int { test_db.rows("select id from upload").size }

pub fn stored_units() -> List<Text> {
  column("select minor_units from batch_line order by batch_id, position")
}

// Counts the batches, totals and lines in one statement, so that a commit can't come between them.
pub fn rows_stored() -> List<Int> {
  counts = column("""
    select unnest(array[
      (select count(*) from batch),
      (select count(*) from batch_total),
      (select count(*) from batch_line)])
    """)

  counts.map(count => count.to_int() else panic("a count is a number"))
}

// This leaves out sessions that have run out, whose rows are deleted when they're next looked up.
pub fn saved_rows() -> List<Text> {
  column("""
    select st_member::text from st_member
    union all select sum::text from st_session where ends > now()
    union all select first_password::text from first_password
    union all select currency::text from currency
    union all select partner::text from partner
    union all select upload::text from upload
    union all select batch::text from batch
    union all select batch_skip::text from batch_skip
    union all select batch_void::text from batch_void
    union all select taken_reference::text from taken_reference
    order by 1
    """)
}

pub fn taken_references() -> List<Text> {
  column("select concat_ws(' ', partner, reference, batch_id) from taken_reference order by 1")
}

// This goes by the lines themselves, and not by the table of taken references.
pub fn live_payments() -> List<Text> {
  column("""
    select concat_ws(' ', partner, reference, id) from batch join batch_line on batch_id = id
    where partner is not null and id not in (select batch_id from batch_void) order by 1
    """)
}

// Lists each line of a batch that isn't voided, if it isn't at its currency's recorded exponent.
pub fn lines_at_another_exponent() -> List<Text> {
  column("""
    select batch_line::text from batch_line join currency on currency.code = batch_line.currency
    where batch_line.exponent <> currency.exponent
      and batch_id not in (select batch_id from batch_void)
    """)
}

pub fn run_sql(statement: sql.Statement) {
  with db.Pool = db.new_pool(), db.Db = test_db.of_scene() {
    db.transaction(tx => tx.execute(statement))
  }
}

pub const adds_up: Str = "batch_adds_up_and_holds_its_payments"

// The rule or the constraint has to be named in full.
pub fn breaks(statement: sql.Statement, rule: Str) -> Bool {
  run_sql(statement) catch e { return "{e.detail()}".split_in(outside_names).has(rule) }
  false
}

const outside_names = ascii_set_where(c => not c.is_letter() and c != '_')

// Stores a batch as another program might. Its dollars net to zero, and its yen come to 7.
pub fn batch_with_totals(currencies: [Text], units: [Int]) -> sql.Statement {
  """
    with header as (
      insert into batch select 1, id, 'a.csv', '', 4 from st_member where name = 'root'
    ), lines as (
      insert into batch_line values
        (1, 0, 2, 'USD', '1', 2, 100), (1, 1, 3, 'JPY', '3', 0, 3),
        (1, 2, 4, 'USD', '-1', 2, -100), (1, 3, 5, 'JPY', '4', 0, 4)
    )
    insert into batch_total
    select 1, code, exponent, units
    from unnest({currencies}::text[], {units}::bigint[]) total (code, units) join currency using (code)
    """
}

// Holds up whatever needs the rows that this locks. A transaction can't sleep, so it keeps busy.
pub fn keep_locked(lock: sql.Statement, time: Duration) {
  until = Clock.monotonic() + time
  with db.Pool = db.new_pool(), db.Db = test_db.of_scene() {
    db.transaction(tx => {
      while Clock.monotonic() < until { tx.execute(lock) }
    })
  }
}

// Postgres finds conflicts by the page, so in small tables any commit conflicts with any void.
pub fn add_many_batches() {
  run_sql("""
    with ids as (select nextval('upload_id_seq') as id from generate_series(1, 1000)),
      headers as (
        insert into batch select ids.id, st_member.id, 'a.csv', '', 1, now(), 'ACME'
        from ids, st_member where name = 'root'),
      lines as (insert into batch_line select id, 0, 2, 'JPY', '0', 0, 0, 'INV-2.' || id from ids),
      totals as (insert into batch_total select id, 'JPY', 0, 0 from ids)
    insert into taken_reference select 'ACME', 'INV-2.' || id, id, 'JPY', 0 from ids
    """)
  run_sql("analyze")
}
