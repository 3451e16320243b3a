// These scenes ask the server for its routes, so they also cover those that are added later.
import json
import keys
import tasks
import server/access_test { Customer }
import server/request_search
import server/scenarios {
  Call, Reply, TestClient, anonymous, as_user, checkpoint, fill_in_path, move_clock, served_routes,
  set_peer, wait,
}
import server/test_db
import ./helpers {
  admin, credentials, database_key, disable, file_a, file_part, form_request, import_batch,
  is_refused, is_signed_in, log_in, password_change, payments, record, record_partner,
  restart_with_admin, run_sql, saved_rows, upload, upload_id, void, with_partners, with_server,
}

with scenarios, Keys, keys.KeyChecks = database_key()

fn same_password(name: Str) -> Text {
  password_change("the password of {name}", "the password of {name}")
}

fn change_password(client: TestClient, name: Str) -> TestClient {
  as_user(name).with_login(client.post("/password", same_password(name)))
}

// The searches below copy the first change of password that they see, so it has to be one that can
// be repeated. This operator needs no other, like one from before first passwords were tracked.
fn add_settled_operator(name: Str) -> TestClient {
  id = admin().post("/operators", credentials(name)).text_at("id")
  run_sql("delete from first_password where operator_id = {id}") catch _ {
    panic("the database is up")
  }

  log_in(name)
}

// Returns a session for each way to end one. Each has its own account, so that one way can't cover
// for another.
fn ended_sessions(root: TestClient, name: Str) -> List<TestClient> {
  signed_out = add_settled_operator("{name} 1")
  expect signed_out.post("/logout", "").status() == 204

  left_behind = add_settled_operator("{name} 2")
  expect log_in("{name} 2").delete("/sessions/others").status() == 204

  before_new_password = add_settled_operator("{name} 3")
  expect is_signed_in(change_password(log_in("{name} 3"), "{name} 3"))

  id = root.post("/operators", credentials("{name} 4")).text_at("id")
  disabled = log_in("{name} 4")
  expect root.post("/operators/{id}/disable", "").status() == 204
  [signed_out, left_behind, before_new_password, disabled]
}

fn do_some_work(root: TestClient, operator: TestClient) {
  _ = import_batch(operator, "USD,1.5\nJPY,2")
  _ = upload_id(operator, "USD,3")
  expect record(root, "BHD", 3).status() == 200
  expect record_partner(root, "ACME").status() == 200
  expect void(root, import_batch(operator, file_a, "ACME")).status() == 200
  expect payments(operator, "ACME", "INV-1").status() == 200
}

fn set_up_operator(name: Str) -> Customer {
  (root, operator) = (admin(), add_settled_operator(name))
  do_some_work(root, operator)
  Customer { people: [operator], staff: [root] }
}

fn set_up_with_ended_sessions(name: Str) -> Customer {
  root = admin()
  shut_out = ended_sessions(root, name) + [anonymous()]

  // The test needs to see a change of password that works.
  operator = change_password(add_settled_operator(name), name)
  do_some_work(root, operator)
  Customer {
    people: [operator],
    staff: [root],
    staff_only: [
      "/operators/*",
      "PUT /currencies/:code",
      "PUT /partners/:code",
      "POST /batches/:id/void",
    ],
    refused: shut_out.map(client => (copy client, "/* except /login")),
    never_changes: [
      ([operator], "select * from currency"),
      ([operator], "select * from partner"),
      ([operator], "select * from batch_void"),
    ],
  }
}

// This finds the routes by itself, so it covers those that are added later.
test "each route refuses strangers, ended sessions, and operators who reach for what isn't theirs" {
  set_time_limit(5m)
  shared: List<access_test.Exception> = [
    :shared("GET /batches/*"),
    :shared("GET /currencies"),
    :shared("GET /partners/*"),
  ]
  access_test.run(with_server, set_up_with_ended_sessions, shared, read_rows: test_db.rows)
}

fn routes_that_accept(client: TestClient) -> List<Text> {
  served_routes()
    .filter(
      ((method, path)) => client.call(method, fill_in_path(path, ["1"])[0], "").status() != 401
    )
    .map(((method, path)) => "{method} {path}")
}

test "each route refuses a session that has timed out, whether unused or too old" {
  with_server(() => {
    (unused, too_old) = (admin(), admin())
    for turn in 1..=28 {
      move_clock(25m)
      expect is_signed_in(too_old)
      if turn == 2 { expect routes_that_accept(unused) == ["POST /login"] }
    }

    move_clock(25m)
    expect routes_that_accept(too_old) == ["POST /login"]
  })
}

// Sends a request that works for a live administrator. Each has a body, so that it can be slow.
// There has to be a batch 1 to void.
fn send_write(client: TestClient, route: Str, upload_to_commit: Int, operator_id: Str) -> Reply {
  match route {
    "POST /logout" => client.post("/logout", `{}`)
    "POST /password" => client.post("/password", same_password("root"))
    "DELETE /sessions/others" => client.call("DELETE", "/sessions/others", `{}`)
    "POST /operators" => client.post("/operators", credentials("eve"))
    "POST /operators/:id/disable" => client.post("/operators/{operator_id}/disable", `{}`)
    "PUT /currencies/:code" => record(client, "BHD", 3)
    "PUT /partners/:code" => client.put("/partners/GAMMA", `{}`)
    "POST /uploads" => upload(client, "USD,1")
    "POST /uploads/:id/commit" => client.post("/uploads/{upload_to_commit}/commit", `{}`)
    "POST /batches/:id/void" => void(client, 1)
    else => panic("add a request for {route} here")
  }
}

type Ending = signing_out | from_another_desk | new_password | timing_out | being_disabled

fn Ending.end(self, session: TestClient, other_desk: TestClient) {
  match self {
    :signing_out => expect session.post("/logout", "").status() == 204
    :from_another_desk => expect other_desk.delete("/sessions/others").status() == 204
    :new_password => expect is_signed_in(change_password(other_desk, "root"))
    :timing_out => move_clock(12h)
    :being_disabled => {
      expect disable(log_in("mia"), "root").status() == 204
      run_sql("update st_member set disabled = false where name = 'root'")  // For the next route.
    }
  }
}

// This asks the server for its routes, so it fails for a new one until `send_write` has it.
test "no route saves anything for a session that ends while its request is arriving" {
  set_time_limit(5m)
  ending = each(Ending.all)
  with_server(() => {
    restart_with_admin("mia")
    operator_id = admin().post("/operators", credentials("ann")).text_at("id")
    expect import_batch(admin(), "USD,1") == 1
    for (method, path) in served_routes() {
      route = "{method} {path}"
      if method == "GET" or route == "POST /login" { continue }

      (left_behind, here) = (admin(), admin())
      id = upload_id(here, "USD,2")
      (late, saved_at_end) = tasks.all(
        () => send_write(left_behind.with_slow_body(1s), route, id, operator_id),
        () => {
          wait(200ms)
          ending.end(left_behind, here)
          saved_rows()
        },
      )

      expect (route, late.status()) == (route, 401) and saved_rows() == saved_at_end
      expect send_write(admin().with_slow_body(1s), route, id, operator_id).status() < 300

      // Or the job that deletes day-old uploads could change the rows in a later turn.
      run_sql("delete from upload")
    }
  })
}

// The server logs a write's attempt once it has found the session. A slow database leaves time to
// end that session before the route can save.
test "no route saves anything for a session that's ended just after it was looked up" {
  with_server(() => {
    operator_id = admin().post("/operators", credentials("ann")).text_at("id")
    expect import_batch(admin(), "USD,1") == 1
    id = upload_id(admin(), "USD,2")
    for (method, path) in served_routes() {
      route = "{method} {path}"
      if method == "GET" or route is "POST /login" | "POST /logout" { continue }

      (left_behind, here, since) = (admin(), admin(), checkpoint())
      set_peer("sql", :slow(100ms))
      (late, saved_at_end) = tasks.all(
        () => send_write(left_behind, route, id, operator_id),
        () => {
          while not since.was_logged("audit: attempt") { wait(10ms) }
          set_peer("sql", :ok)
          expect here.delete("/sessions/others").status() == 204
          saved_rows()
        },
      )

      expect (route, late.status()) == (route, 401) and is_refused(late, 401, "session_ended")
      expect saved_rows() == saved_at_end
    }
  })
}

// A write shows something even when it's refused: a file's lines, that a name or an exponent is in
// use, or that a guess at the password is wrong.
fn prying_call(client: TestClient, method: Str, pattern: Str) -> Call {
  path = pattern.replace(":id", "1").replace(":code", "USD")
  match "{method} {pattern}" {
    "POST /uploads" => {
      // This is larger than any other route's body may be.
      file = "currency,amount\nUSD,1\nUSD,1.{"0".repeat(70_000)}\n"
      form_request(client, [file_part(file)])
    }
    "POST /operators" => client.new_request(method, path, credentials("root"))
    "POST /password" => client.new_request(method, path, same_password("nobody"))
    "PUT /currencies/:code" => client.new_request(method, path, `{"exponent":3}`)
    "GET /partners/:code/payments" | "HEAD /partners/:code/payments" =>
      client.new_request(method, "/partners/ACME/payments?reference=INV-1", `{}`)
    "POST /batches/:id/void" => client.new_request(method, path, `{"reason":"again"}`)
    else => client.new_request(method, path, `{}`)
  }
}

type Framing = by_length | in_chunks

fn Framing.bytes_of(self, call: Call) -> List<u8> {
  var text = "{call.method} {call.path} HTTP/1.1\r\nhost: 127.0.0.1\r\nconnection: close\r\n"
  for (name, value) in call.headers { text += "{name}: {value}\r\n" }
  if not text.contains("content-type") { text += "content-type: application/json\r\n" }

  (body, size) = (call.body, call.body.size)
  text += match self {
    :by_length => "content-length: {size}\r\n\r\n{body}"
    :in_chunks => "transfer-encoding: chunked\r\n\r\n{size.hex(1)}\r\n{body}\r\n0\r\n\r\n"
  }

  text.into_bytes()
}

// Holds back a request's last byte until `meanwhile` has run. Returns the reply's status and body.
fn send_around(request: [u8], meanwhile: fn()) -> (Text, Text) {
  expect scenarios.write_bytes("desk", request[..request.size - 1], 100ms).bytes().is_empty()
  meanwhile()
  reply = scenarios.write_bytes("desk", request.last_items(1), 5s).bytes().utf8_lossy()
  scenarios.close("desk")
  (reply.words().get(1) else "no reply", reply.cut_text("\r\n\r\n").1 else "")
}

fn is_only_an_error(body: Str) -> Bool {
  json.parse(body).root().entries().all(entry => entry.name is "error" | "code")
}

fn routes_with_a_session() -> List<(Text, Text)> {
  routes = served_routes().filter(((_, path)) => path != "/login")
  routes + routes.filter(((method, _)) => method == "GET").map(((_, path)) => ("HEAD", copy path))
}

test "no route shows anything to a session that ends while its request is arriving" {
  set_time_limit(5m)
  (ending, framing) = (each(Ending.all), each(Framing.all))
  with_partners(() => {
    restart_with_admin("mia")
    expect import_batch(admin(), file_a, "ACME") == 1 and void(admin(), 1).status() == 200
    for (method, path) in routes_with_a_session() {
      (left_behind, here) = (admin(), admin())
      request = framing.bytes_of(prying_call(left_behind, method, path))
      (status, body) = send_around(request, () => ending.end(left_behind, here))
      expect (method, path, status) == (method, path, "401")
      expect body == "" or is_only_an_error(body)

      // A live session gets the answer that it would if the request had come all at once.
      slow = send_around(framing.bytes_of(prying_call(admin(), method, path)), () => {})
      expect slow.0 == "{prying_call(admin(), method, path).send().status()}"
      expect slow.0 is not "400" | "401"
    }
  })
}

test "only an upload may be over 64 KiB, and a stranger's is refused before it has arrived" {
  with_server(() => {
    for (method, path) in served_routes() {
      limit = if path == "/uploads" { 1 << 20 } else { 65_536 }
      reply = admin().call(method, fill_in_path(path, ["1"])[0], " ".repeat(limit + 1))
      expect (method, path, reply.status()) == (method, path, 413)
    }

    stranger = anonymous().with_header("authorization", "Bearer s_{"0".repeat(64)}")
    request = Framing.by_length.bytes_of(prying_call(stranger, "POST", "/uploads"))
    expect scenarios.write_bytes("desk", request[..1000], 1s).bytes().starts_with("HTTP/1.1 401")
  })
}

test "no sequence of requests breaks one of the database's rules, or gets a 500" (
  seed: request_search.Seed,
) {
  set_time_limit(5m)
  request_search.run(with_server, seed, set_up_operator, requests: 60)
}
