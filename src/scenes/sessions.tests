// How sessions end. every_route.tests tries each route with one that has.
import keys
import tasks
import server/scenarios { kill, move_clock, start, wait }
import ./helpers {
  add_operator, admin, commit, credentials, database_key, import_batch, is_signed_in, log_in,
  rows_stored, try_log_in, upload_id, with_server,
}

with scenarios, Keys, keys.KeyChecks = database_key()

test "an operator ends their other sessions, and nobody else's" {
  with_server(() => {
    (first_desk, second_desk, here) = (add_operator("ann"), log_in("ann"), log_in("ann"))
    bo = add_operator("bo")
    expect here.get("/sessions").int_at("items.size") == 3
    expect here.delete("/sessions/others").status() == 204

    kill()
    start([])
    expect not is_signed_in(first_desk) and not is_signed_in(second_desk)
    expect is_signed_in(here) and is_signed_in(bo)
    left = here.get("/sessions")
    expect left.int_at("items.size") == 1 and left.json_at("items.0.is_current") == "true"
  })
}

test "when two desks end each other's sessions at once, whoever is told it worked is right" {
  with_server(() => {
    desks = [add_operator("ann"), log_in("ann")]
    statuses = tasks.map_index(2, i => desks[i].delete("/sessions/others").status())
    expect statuses.has(204)
    for i, status in statuses {
      expect status == if is_signed_in(desks[1 - i]) { 401 } else { 204 }
    }
  })
}

test "a session ends after half an hour unused, and after twelve hours in any case" {
  with_server(() => {
    (left_behind, in_use) = (add_operator("ann"), log_in("ann"))
    for turn in 1..=28 {
      move_clock(25m)
      expect is_signed_in(in_use)
      if turn == 2 { expect not is_signed_in(left_behind) }
    }

    move_clock(25m)
    expect not is_signed_in(in_use)
  })
}

test "ending other sessions also ends one that's just about to time out" {
  with_server(() => {
    _ = add_operator("ann")
    for unused_for in [29m, 30m - 1s, 30m, 30m + 1s, 31m] {
      left_behind = log_in("ann")
      move_clock(unused_for)
      expect log_in("ann").delete("/sessions/others").status() == 204
      expect not is_signed_in(left_behind)
    }
  })
}

test "a sign-in past an account's twentieth session ends the one that's been unused longest" {
  with_server(() => {
    oldest = add_operator("bo")
    newer = List.filled_by(20, _ => {
      wait(1s)
      log_in("bo")
    })

    expect not is_signed_in(oldest) and newer.all(desk => is_signed_in(desk))
    expect newer[0].get("/sessions").int_at("items.size") == 20
  })
}

// ## Ending during a request

test "an administrator's session that's ended during its request adds no operator" {
  with_server(() => {
    (left_behind, here) = (admin(), admin())
    (added, _) = tasks.all(
      () => left_behind.with_slow_body(1s).post("/operators", credentials("eve")),
      () => {
        wait(200ms)
        expect here.delete("/sessions/others").status() == 204
      },
    )

    expect added.status() == 401
    expect try_log_in("eve").status() == 401
  })
}

test "a commit that races the end of its session is imported if it says so, and otherwise not" {
  with_server(() => {
    (left_behind, here) = (add_operator("ann"), log_in("ann"))
    id = upload_id(left_behind, "USD,1")
    statuses = simulate(only: [], () => tasks.map_index(2, i => {
      if i == 0 {
        commit(left_behind, id).status()
      } else {
        here.delete("/sessions/others").status()
      }
    }))

    expect statuses == if rows_stored() == [0, 0, 0] { [401, 204] } else { [201, 204] }
    expect not is_signed_in(left_behind)
    expect commit(here, id).status() == if statuses[0] == 201 { 409 } else { 201 }
  })
}

test "a session that's ended during a read isn't shown a later batch" {
  path = each("/batches", "/batches/1", "/currencies", "/operators")
  name = if path == "/operators" { "root" } else { "ann" }
  with_server(() => {
    _ = add_operator("ann")
    (left_behind, here) = (log_in(name), log_in(name))
    (late, _) = tasks.all(
      () => left_behind.with_slow_body(1s).call("GET", path, `{}`),
      () => {
        wait(200ms)
        expect here.delete("/sessions/others").status() == 204
        expect import_batch(here, "USD,1234.5") == 1
      },
    )

    expect late.status() == 401 and not late.contains("123450")
    expect here.with_slow_body(1s).call("GET", path, `{}`).status() == 200
  })
}
