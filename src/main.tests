// These tests run the real server beside an empty database, on a simulated network and clock.
import json
import keys { FakeKeys }
import tasks
import server/access_test { Customer }
import server/request_search
import server/scenarios {
  Call, Reply, TestClient, anonymous, as_user, becomes_true, checkpoint, fill_in_path, kill,
  move_clock, served_routes, set_peer, start, wait,
}
import server/test_db
import ./scenes/helpers {
  batch_with_totals, file_b, database_key, adds_up, file_part, form_request, add_many_batches,
  add_operator, add_with_first_password, admin, admin_settings, breaks, column, commit, counts,
  credentials, disable, file_a, id_of, ids_in, import_batch, is_refused, try_log_in, is_signed_in,
  keep_locked, lines_at_another_exponent, live_payments, log_in, must_change, outcomes,
  password_change, payments, record, record_partner, restart_after, restart_with_admin, rows_stored,
  run_sql, saved_rows, send_form, skipped_by, stored_units, taken_references, upload, upload_id,
  uploads_kept, void, with_batch_a, with_partners, with_password, with_server,
}

with scenarios, Keys, KeyChecks = database_key()

// ## Every route

fn same_password(name: Str) -> Text {
  password_change("the password of {name}", "the password of {name}")
}

fn change_password(client: TestClient, name: Str) -> TestClient {
  as_user(name).with_login(client.post("/password", same_password(name)))
}

// The searches below copy the first change of password that they see, so it has to be one that can
// be repeated. This operator needs no other, like one from before first passwords were tracked.
fn add_settled_operator(name: Str) -> TestClient {
  id = admin().post("/operators", credentials(name)).text_at("id")
  run_sql("delete from first_password where operator_id = {id}") catch _ {
    panic("the database is up")
  }

  log_in(name)
}

// Returns a session for each way to end one. Each has its own account, so that one way can't cover
// for another.
fn ended_sessions(root: TestClient, name: Str) -> List<TestClient> {
  signed_out = add_settled_operator("{name} 1")
  expect signed_out.post("/logout", "").status() == 204

  left_behind = add_settled_operator("{name} 2")
  expect log_in("{name} 2").delete("/sessions/others").status() == 204

  before_new_password = add_settled_operator("{name} 3")
  expect is_signed_in(change_password(log_in("{name} 3"), "{name} 3"))

  id = root.post("/operators", credentials("{name} 4")).text_at("id")
  disabled = log_in("{name} 4")
  expect root.post("/operators/{id}/disable", "").status() == 204
  [signed_out, left_behind, before_new_password, disabled]
}

fn do_some_work(root: TestClient, operator: TestClient) {
  _ = import_batch(operator, "USD,1.5\nJPY,2")
  _ = upload_id(operator, "USD,3")
  expect record(root, "BHD", 3).status() == 200
  expect record_partner(root, "ACME").status() == 200
  expect void(root, import_batch(operator, file_a, "ACME")).status() == 200
  expect payments(operator, "ACME", "INV-1").status() == 200
}

fn set_up_operator(name: Str) -> Customer {
  (root, operator) = (admin(), add_settled_operator(name))
  do_some_work(root, operator)
  Customer { people: [operator], staff: [root] }
}

fn set_up_with_ended_sessions(name: Str) -> Customer {
  root = admin()
  shut_out = ended_sessions(root, name) + [anonymous()]

  // The test needs to see a change of password that works.
  operator = change_password(add_settled_operator(name), name)
  do_some_work(root, operator)
  Customer {
    people: [operator],
    staff: [root],
    staff_only: [
      "/operators/*",
      "PUT /currencies/:code",
      "PUT /partners/:code",
      "POST /batches/:id/void",
    ],
    refused: shut_out.map(client => (copy client, "/* except /login")),
    never_changes: [
      ([operator], "select * from currency"),
      ([operator], "select * from partner"),
      ([operator], "select * from batch_void"),
    ],
  }
}

// This finds the routes by itself, so it covers those that are added later.
test "each route refuses strangers, ended sessions, and operators who reach for what isn't theirs" {
  set_time_limit(5m)
  shared: List<access_test.Exception> = [
    :shared("GET /batches/*"),
    :shared("GET /currencies"),
    :shared("GET /partners/*"),
  ]
  access_test.run(with_server, set_up_with_ended_sessions, shared, read_rows: test_db.rows)
}

fn routes_that_accept(client: TestClient) -> List<Text> {
  served_routes()
    .filter(
      ((method, path)) => client.call(method, fill_in_path(path, ["1"])[0], "").status() != 401
    )
    .map(((method, path)) => "{method} {path}")
}

test "each route refuses a session that has timed out, whether unused or too old" {
  with_server(() => {
    (unused, too_old) = (admin(), admin())
    for turn in 1..=28 {
      move_clock(25m)
      expect is_signed_in(too_old)
      if turn == 2 { expect routes_that_accept(unused) == ["POST /login"] }
    }

    move_clock(25m)
    expect routes_that_accept(too_old) == ["POST /login"]
  })
}

// Sends a request that works for a live administrator. Each has a body, so that it can be slow.
// There has to be a batch 1 to void.
fn send_write(client: TestClient, route: Str, upload_to_commit: Int, operator_id: Str) -> Reply {
  match route {
    "POST /logout" => client.post("/logout", `{}`)
    "POST /password" => client.post("/password", same_password("root"))
    "DELETE /sessions/others" => client.call("DELETE", "/sessions/others", `{}`)
    "POST /operators" => client.post("/operators", credentials("eve"))
    "POST /operators/:id/disable" => client.post("/operators/{operator_id}/disable", `{}`)
    "PUT /currencies/:code" => record(client, "BHD", 3)
    "PUT /partners/:code" => client.put("/partners/GAMMA", `{}`)
    "POST /uploads" => upload(client, "USD,1")
    "POST /uploads/:id/commit" => client.post("/uploads/{upload_to_commit}/commit", `{}`)
    "POST /batches/:id/void" => void(client, 1)
    else => panic("add a request for {route} here")
  }
}

type Ending = signing_out | from_another_desk | new_password | timing_out | being_disabled

fn Ending.end(self, session: TestClient, other_desk: TestClient) {
  match self {
    :signing_out => expect session.post("/logout", "").status() == 204
    :from_another_desk => expect other_desk.delete("/sessions/others").status() == 204
    :new_password => expect is_signed_in(change_password(other_desk, "root"))
    :timing_out => move_clock(12h)
    :being_disabled => {
      expect disable(log_in("mia"), "root").status() == 204
      run_sql("update st_member set disabled = false where name = 'root'")  // For the next route.
    }
  }
}

// This asks the server for its routes, so it fails for a new one until `send_write` has it.
test "no route saves anything for a session that ends while its request is arriving" {
  set_time_limit(5m)
  ending = each(Ending.all)
  with_server(() => {
    restart_with_admin("mia")
    operator_id = admin().post("/operators", credentials("ann")).text_at("id")
    expect import_batch(admin(), "USD,1") == 1
    for (method, path) in served_routes() {
      route = "{method} {path}"
      if method == "GET" or route == "POST /login" { continue }

      (left_behind, here) = (admin(), admin())
      id = upload_id(here, "USD,2")
      (late, saved_at_end) = tasks.all(
        () => send_write(left_behind.with_slow_body(1s), route, id, operator_id),
        () => {
          wait(200ms)
          ending.end(left_behind, here)
          saved_rows()
        },
      )

      expect (route, late.status()) == (route, 401) and saved_rows() == saved_at_end
      expect send_write(admin().with_slow_body(1s), route, id, operator_id).status() < 300

      // Or the job that deletes day-old uploads could change the rows in a later turn.
      run_sql("delete from upload")
    }
  })
}

// The server logs a write's attempt once it has found the session. A slow database leaves time to
// end that session before the route can save.
test "no route saves anything for a session that's ended just after it was looked up" {
  with_server(() => {
    operator_id = admin().post("/operators", credentials("ann")).text_at("id")
    expect import_batch(admin(), "USD,1") == 1
    id = upload_id(admin(), "USD,2")
    for (method, path) in served_routes() {
      route = "{method} {path}"
      if method == "GET" or route is "POST /login" | "POST /logout" { continue }

      (left_behind, here, since) = (admin(), admin(), checkpoint())
      set_peer("sql", :slow(100ms))
      (late, saved_at_end) = tasks.all(
        () => send_write(left_behind, route, id, operator_id),
        () => {
          while not since.was_logged("audit: attempt") { wait(10ms) }
          set_peer("sql", :ok)
          expect here.delete("/sessions/others").status() == 204
          saved_rows()
        },
      )

      expect (route, late.status()) == (route, 401) and is_refused(late, 401, "session_ended")
      expect saved_rows() == saved_at_end
    }
  })
}

// A write shows something even when it's refused: a file's lines, that a name or an exponent is in
// use, or that a guess at the password is wrong.
fn prying_call(client: TestClient, method: Str, pattern: Str) -> Call {
  path = pattern.replace(":id", "1").replace(":code", "USD")
  match "{method} {pattern}" {
    "POST /uploads" => {
      // This is larger than any other route's body may be.
      file = "currency,amount\nUSD,1\nUSD,1.{"0".repeat(70_000)}\n"
      form_request(client, [file_part(file)])
    }
    "POST /operators" => client.new_request(method, path, credentials("root"))
    "POST /password" => client.new_request(method, path, same_password("nobody"))
    "PUT /currencies/:code" => client.new_request(method, path, `{"exponent":3}`)
    "GET /partners/:code/payments" | "HEAD /partners/:code/payments" =>
      client.new_request(method, "/partners/ACME/payments?reference=INV-1", `{}`)
    "POST /batches/:id/void" => client.new_request(method, path, `{"reason":"again"}`)
    else => client.new_request(method, path, `{}`)
  }
}

type Framing = by_length | in_chunks

fn Framing.bytes_of(self, call: Call) -> List<u8> {
  var text = "{call.method} {call.path} HTTP/1.1\r\nhost: 127.0.0.1\r\nconnection: close\r\n"
  for (name, value) in call.headers { text += "{name}: {value}\r\n" }
  if not text.contains("content-type") { text += "content-type: application/json\r\n" }

  (body, size) = (call.body, call.body.size)
  text += match self {
    :by_length => "content-length: {size}\r\n\r\n{body}"
    :in_chunks => "transfer-encoding: chunked\r\n\r\n{size.hex(1)}\r\n{body}\r\n0\r\n\r\n"
  }

  text.into_bytes()
}

// Holds back a request's last byte until `meanwhile` has run. Returns the reply's status and body.
fn send_around(request: [u8], meanwhile: fn()) -> (Text, Text) {
  expect scenarios.write_bytes("desk", request[..request.size - 1], 100ms).bytes().is_empty()
  meanwhile()
  reply = scenarios.write_bytes("desk", request.last_items(1), 5s).bytes().utf8_lossy()
  scenarios.close("desk")
  (reply.words().get(1) else "no reply", reply.cut_text("\r\n\r\n").1 else "")
}

fn is_only_an_error(body: Str) -> Bool {
  json.parse(body).root().entries().all(entry => entry.name is "error" | "code")
}

fn routes_with_a_session() -> List<(Text, Text)> {
  routes = served_routes().filter(((_, path)) => path != "/login")
  routes + routes.filter(((method, _)) => method == "GET").map(((_, path)) => ("HEAD", copy path))
}

test "no route shows anything to a session that ends while its request is arriving" {
  set_time_limit(5m)
  (ending, framing) = (each(Ending.all), each(Framing.all))
  with_partners(() => {
    restart_with_admin("mia")
    expect import_batch(admin(), file_a, "ACME") == 1 and void(admin(), 1).status() == 200
    for (method, path) in routes_with_a_session() {
      (left_behind, here) = (admin(), admin())
      request = framing.bytes_of(prying_call(left_behind, method, path))
      (status, body) = send_around(request, () => ending.end(left_behind, here))
      expect (method, path, status) == (method, path, "401")
      expect body == "" or is_only_an_error(body)

      // A live session gets the answer that it would if the request had come all at once.
      slow = send_around(framing.bytes_of(prying_call(admin(), method, path)), () => {})
      expect slow.0 == "{prying_call(admin(), method, path).send().status()}"
      expect slow.0 is not "400" | "401"
    }
  })
}

test "only an upload may be over 64 KiB, and a stranger's is refused before it has arrived" {
  with_server(() => {
    for (method, path) in served_routes() {
      limit = if path == "/uploads" { 1 << 20 } else { 65_536 }
      reply = admin().call(method, fill_in_path(path, ["1"])[0], " ".repeat(limit + 1))
      expect (method, path, reply.status()) == (method, path, 413)
    }

    stranger = anonymous().with_header("authorization", "Bearer s_{"0".repeat(64)}")
    request = Framing.by_length.bytes_of(prying_call(stranger, "POST", "/uploads"))
    expect scenarios.write_bytes("desk", request[..1000], 1s).bytes().starts_with("HTTP/1.1 401")
  })
}

test "no sequence of requests breaks one of the database's rules, or gets a 500" (
  seed: request_search.Seed,
) {
  set_time_limit(5m)
  request_search.run(with_server, seed, set_up_operator, requests: 60)
}

// ## A plain model of uploads, skips, commits, voids and exponents

type Who = ann | bo
type Firm = acme | beta
type Invoice = x | y | z
type Places = Int where 0 <= it <= 2
type Pick = Int where 0 <= it <= 2

table Coin | code: Str {
  dollar   | "USD"
  yen      | "JPY"
}

// Its value is `digits` / 10^`places`.
table Amount | text: Str              | digits: Int               | places: Int {
  one        | "1"                    | 1                         | 0
  minus_one  | "-1"                   | -1                        | 0
  half       | "0.5"                  | 5                         | 1
  most       | "92233720368547758.07" | 9_223_372_036_854_775_807 | 2
}

// The invoice's name is the line's reference, if its file is for a firm.
data ModelLine { invoice: Invoice, coin: Coin, amount: Amount }

// A commit, a void or a resend picks one of the latest uploads. A resend has that one's first new
// line and another, and asks to skip, as an upload does if its Bool is true. A correction voids
// each batch that has the coin, and then records its exponent.
type Action =
  | upload(Who, Firm?, ModelLine, ModelLine?, Bool)
  | resend(Pick, ModelLine)
  | commit(Who, Pick)
  | void(Pick)
  | record(Coin, Places)
  | correct(Coin, Places)
  | restart

type Actions = List<Action> where it.size <= 16

data ModelUpload {
  id: Int,
  owner: Who,
  firm: Firm?,
  invoices: List<Invoice>,
  coins: List<Coin>,
  exponents: [Int; 2],
  units: List<Int>,
  first_new: ModelLine,
  skipped: List<ModelLine>,
  skipped_numbers: List<Int>,
}

data Model {
  exponents: [Int; 2] = [2, 0],
  uploads: List<ModelUpload> = [],
  committed: List<ModelUpload> = [],
  voided: Map<Int, List<Int>> = Map(),  // Each one's id, and the ids that its void has to name.
}

fn Model.live(self) -> List<ModelUpload> { @committed.filter(batch => not @voided.has(batch.id)) }

// The newest comes first.
fn Model.batches_with(self, firm: Firm, invoice: Invoice) -> List<Int> {
  @committed
    .filter(batch => batch.firm == firm and batch.invoices.has(invoice))
    .map(batch => batch.id)
    .reversed()
}

fn Model.holder_of(self, firm: Firm, invoice: Invoice) -> Int? {
  @batches_with(firm, invoice).filter(id => not @voided.has(id)).first()
}

fn Model.objection_to(self, firm: Firm, invoices: [Invoice], at: Int) -> Text? {
  if invoices[..at].find(invoices[at]) is some(first) {
    return "repeated_reference on line {first + 2}"
  }

  "already_imported in batch {try @holder_of(firm, invoices[at])}"
}

// Returns none if the batch has to be refused.
fn Model.convert(self, lines: [ModelLine]) -> List<Int>? {
  var totals = [0, 0], converted = List<Int>()
  for line in lines {
    coin = Int(line.coin)
    if line.amount.places > @exponents[coin] { return none }
    units = try line.amount.digits.checked_mul(Int(10).pow(@exponents[coin] - line.amount.places))
    totals[coin] = try totals[coin].checked_add(units)
    converted.push(units)
  }

  converted
}

// A batch that isn't voided has this invoice from this firm, in the same coin and at the same
// value.
fn Model.has_imported(self, firm: Firm, line: ModelLine) -> Bool {
  @committed.any(batch => {
    at = batch.invoices.find(line.invoice) else return false
    batch.firm == firm
      and not @voided.has(batch.id)
      and batch.coins[at] == line.coin
      and @convert([line]) is some(units)
      and units[0] == batch.units[at]
  })
}

fn units_in(reply: Reply) -> List<Int> {
  List.filled_by(reply.int_at("lines.size"), at => at).map(at => {
    reply.text_at("lines.{at}.minor_units").to_int() else panic("minor units are a number")
  })
}

fn Model.upload(
  edit self,
  client: TestClient,
  owner: Who,
  firm: Firm?,
  lines: [ModelLine],
  may_skip: Bool = false,
) {
  invoices = lines.map(line => line.invoice)
  texts = lines.map(line => {
    "{if firm is none { "" } else { "{line.invoice.name}," }}{line.coin.code},{line.amount.text}"
  })

  code = firm.map(partner => partner.name.upper_ascii())
  reply = upload(client, texts.join("\n"), code, skip: may_skip)
  if may_skip and firm is none {
    expect is_refused(reply, 400, "bad_skip")
    return
  }

  var new = List<ModelLine>(), skipped = List<ModelLine>(), skipped_numbers = List<Int>()
  var is_objected_to = false
  for at, outcome in outcomes(reply) {
    line = lines[at]
    if firm is some(partner) and @objection_to(partner, invoices, at) is some(objection) {
      if may_skip and objection.starts_with("already") and @has_imported(partner, line) {
        expect outcome == objection.replace("already_imported", "skipped")
        skipped.push(line)
        skipped_numbers.push(at + 2)
      } else {
        expect outcome == objection
        is_objected_to = true
      }
    } else {
      expect not ["repeated", "already", "skipped"].any(word => outcome.starts_with(word))
      new.push(line)
    }
  }

  if is_objected_to {
    expect is_refused(reply, 422, "not_clean")
    return
  }

  units = @convert(new) else {
    expect is_refused(reply, 422, "not_clean")
    return
  }

  if new.is_empty() {
    expect is_refused(reply, 422, "nothing_new")
    return
  }

  expect reply.status() == 201 and reply.int_at("lines.size") == lines.size
  expect outcomes(reply).filter(outcome => not outcome.starts_with("skipped"))
    == units.map(value => "{value}")
  @uploads.push(ModelUpload {
    id: reply.int_at("id"),
    owner,
    firm,
    invoices: new.map(line => line.invoice),
    coins: new.map(line => line.coin),
    exponents: @exponents,
    units,
    first_new: new[0],
    skipped,
    skipped_numbers,
  })
}

fn Model.commit(edit self, client: TestClient, who: Who, pick: Pick) {
  if @uploads.is_empty() { return }
  picked = @uploads[@uploads.size - 1 - pick % @uploads.size]
  reply = commit(client, picked.id)
  if who != picked.owner {
    expect reply.status() == 404
  } else if @committed.has(picked) {
    expect is_refused(reply, 409, "already_committed")
  } else if picked.coins.any(coin => picked.exponents[Int(coin)] != @exponents[Int(coin)]) {
    expect is_refused(reply, 409, "exponent_changed")
  } else if picked.firm is some(firm)
      and picked.skipped.any(line => not @has_imported(firm, line)) {
    expect is_refused(reply, 409, "skip_changed")
  } else if picked.firm is some(firm)
      and picked.invoices.any(invoice => @holder_of(firm, invoice) is not none) {
    expect is_refused(reply, 409, "already_imported")
  } else {
    expect reply.status() == 201
    @committed.push(picked)
  }
}

fn Model.void(edit self, root: TestClient, picked: ModelUpload) {
  reply = void(root, picked.id)
  if not @committed.has(picked) {
    expect reply.status() == 404
  } else if @voided.has(picked.id) {
    expect is_refused(reply, 409, "already_voided")
  } else {
    relying = @live().filter(batch => {
      batch.firm == picked.firm and batch.skipped.any(line => picked.invoices.has(line.invoice))
    })

    named = relying.map(batch => batch.id).sorted()
    expect skipped_by(reply) == named
    @voided[picked.id] = named
  }
}

fn Model.record(edit self, root: TestClient, coin: Coin, exponent: Places) {
  reply = record(root, coin.code, exponent)
  if exponent != @exponents[Int(coin)] and @live().any(batch => batch.coins.has(coin)) {
    expect is_refused(reply, 409, "exponent_in_use")
  } else {
    expect reply.status() == 200
    @exponents[Int(coin)] = exponent
  }
}

test "the server agrees with a plain model" (actions: Actions, begins_with_a_skip: Bool) {
  set_time_limit(5m)
  with_partners(() => {
    (root, clients) = (admin(), [add_operator("ann"), add_operator("bo")])
    var model = Model {}

    // There are uploads to commit from the start, which net to zero. Two have the same references.
    firms: [Firm?; 3] = [:acme, :acme, none]
    for firm in firms {
      model.upload(clients[0], :ann, firm, [
        ModelLine { invoice: :x, coin: :dollar, amount: :one },
        ModelLine { invoice: :y, coin: :dollar, amount: :minus_one },
      ])
    }

    // The other firm has an upload that skips a line, and the batch that it relies on.
    paid = ModelLine { invoice: :x, coin: :dollar, amount: :half }
    if begins_with_a_skip {
      model.upload(clients[0], :ann, :beta, [paid])
      model.commit(clients[0], :ann, 0)
      model.upload(
        clients[0],
        :ann,
        :beta,
        [paid, ModelLine { ..paid, invoice: :y }],
        may_skip: true,
      )
    }

    for action in actions {
      match action {
        :upload(who, firm, first, second, may_skip) => {
          lines: List<ModelLine> = if second is some(line) { [first, line] } else { [first] }
          model.upload(clients[Int(who)], who, firm, lines, may_skip)
        }
        :resend(pick, line) => {
          picked = copy model.uploads[model.uploads.size - 1 - pick]
          model.upload(clients[0], :ann, picked.firm, [picked.first_new, line], may_skip: true)
        }
        :commit(who, pick) => model.commit(clients[Int(who)], who, pick)
        :void(pick) => model.void(root, model.uploads[model.uploads.size - 1 - pick])
        :record(coin, exponent) => model.record(root, coin, exponent)
        :correct(coin, exponent) => {
          for batch in model.live() {
            if batch.coins.has(coin) { model.void(root, batch) }
          }

          model.record(root, coin, exponent)
        }
        :restart => restart_after(1s)
      }

      expect lines_at_another_exponent().is_empty()
    }

    expect root.get("/batches").int_at("items.size") == model.committed.size
    expect stored_units().size == model.committed.sum(batch => batch.units.size)
    for batch in model.committed {
      stored = root.get("/batches/{batch.id}")
      expect stored.text_at("operator") == batch.owner.name and units_in(stored) == batch.units
      for at, coin in batch.coins {
        fraction = stored.text_at("lines.{at}.amount").cut('.').1 else ""
        expect fraction.size == batch.exponents[Int(coin)]
      }

      expect stored.body.contains(`"voided"`) == model.voided.has(batch.id)
      if model.voided.get(batch.id) is some(named) { expect skipped_by(stored) == named }
      expect stored.body.contains(`"skipped"`) != batch.skipped.is_empty()
      for at, line in batch.skipped {
        expect stored.int_at("skipped.size") == batch.skipped.size
        expect stored.int_at("skipped.{at}.line") == batch.skipped_numbers[at]
        expect stored.text_at("skipped.{at}.reference") == line.invoice.name
      }

      expect counts(stored)
        == (
          batch.units.size,
          if batch.skipped.is_empty() { none } else { some(batch.skipped.size) },
        )
    }

    for firm in Firm.all {
      for invoice in Invoice.all {
        traced = payments(root, firm.name.upper_ascii(), invoice.name)
        expect ids_in(traced, "batch_id") == model.batches_with(firm, invoice)
      }
    }

    expect taken_references() == live_payments()
  })
}
