// Recording each currency's exponent, and changing one that uploads or batches use.
import keys
import tasks
import server/scenarios { anonymous }
import ./helpers {
  add_operator, admin, breaks, column, commit, counts, database_key, ids_in, import_batch,
  is_refused, lines_at_another_exponent, outcomes, payments, record, restart_after, rows_stored,
  run_sql, saved_rows, stored_units, upload, upload_id, void, with_partners, with_server,
}

with scenarios, Keys, keys.KeyChecks = database_key()

// ## Recording

test "currencies are listed by code" {
  with_server(() => {
    expect admin().get("/currencies").json_at("items")
      == `[{"code":"JPY","exponent":0},{"code":"USD","exponent":2}]`
  })
}

test "only an administrator records an exponent, and may correct it" {
  with_server(() => {
    (root, ann) = (admin(), add_operator("ann"))
    expect record(root, "BHD", 2).status() == 200 and record(root, "BHD", 3).status() == 200
    expect record(ann, "BHD", 0).status() == 403 and record(anonymous(), "BHD", 0).status() == 401
    expect ann.get("/currencies").json_at("items.0") == `{"code":"BHD","exponent":3}`
  })
}

test "a currency needs a plain code and an exponent from 0 to 18" {
  with_server(() => {
    root = admin()
    expect record(root, "ETH", 18).status() == 200
    for exponent in [-1, 19, 100] { expect record(root, "ETH", exponent).status() == 400 }
    for code in ["usd", "US%20D", "ABCDEFGHIJKLM"] { expect record(root, code, 2).status() == 400 }
    expect root.get("/currencies").int_at("items.size") == 3
  })
}

// ## Changing one while an upload waits

test "a batch isn't committed with another exponent than it was shown with" {
  with_server(() => {
    (root, ann) = (admin(), add_operator("ann"))
    (dollars, yen) = (upload_id(ann, "JPY,1\nUSD,1.5"), upload_id(ann, "JPY,7"))
    expect record(root, "USD", 3).status() == 200
    expect is_refused(commit(ann, dollars), 409, "exponent_changed")
    expect commit(ann, yen).status() == 201 and stored_units() == ["7"]

    expect is_refused(record(root, "JPY", 2), 409, "exponent_in_use")
    expect record(root, "JPY", 0).status() == 200
  })
}

test "a currency that nets to zero keeps its exponent like any other" {
  with_server(() => {
    (root, ann) = (admin(), add_operator("ann"))
    id = upload_id(ann, each("USD,1\nUSD,-1", "USD,0\nUSD,-0"))
    expect record(root, "USD", 3).status() == 200
    expect is_refused(commit(ann, id), 409, "exponent_changed") and rows_stored() == [0, 0, 0]

    expect record(root, "USD", 2).status() == 200
    expect commit(ann, id).json_at("totals")
      == `[{"currency":"USD","exponent":2,"minor_units":"0","amount":"0.00"}]`
    expect is_refused(record(root, "USD", 3), 409, "exponent_in_use")
  })
}

test "when a commit races a change of exponent, just one of them happens" {
  with_server(() => {
    (root, ann) = (admin(), add_operator("ann"))
    id = upload_id(ann, "USD,1")
    statuses = simulate(only: [], () => tasks.map_index(2, i => {
      if i == 0 { commit(ann, id).status() } else { record(root, "USD", 3).status() }
    }))

    exponent = column("select exponent from currency where code = 'USD'")
    if statuses[0] == 201 {
      expect statuses[1] == 409 and exponent == ["2"] and stored_units() == ["100"]
    } else {
      expect statuses == [409, 200] and exponent == ["3"] and stored_units().is_empty()
    }
  })
}

test "a line isn't left out for the same minor units at another exponent" {
  with_partners(() => {
    (root, ann) = (admin(), add_operator("ann"))
    expect record(root, "CLP", 2).status() == 200
    first = import_batch(ann, "C-1,CLP,5", "ACME")
    waiting = upload(ann, "C-1,CLP,5\nC-2,USD,1", "ACME", skip: true)
    expect outcomes(waiting) == ["skipped in batch {first}", "100"]
    expect void(root, first).status() == 200 and record(root, "CLP", 0).status() == 200
    _ = import_batch(ann, "C-1,CLP,500", "ACME")
    expect stored_units() == ["500", "500"]

    saved_before = saved_rows()
    expect is_refused(commit(ann, waiting.int_at("id")), 409, "skip_changed")
    expect saved_rows() == saved_before
  })
}

test "a line is still left out if the amount as written has been imported at the new exponent" {
  with_partners(() => {
    (root, ann) = (admin(), add_operator("ann"))
    expect record(root, "CLP", 2).status() == 200
    first = import_batch(ann, "C-1,CLP,5", "ACME")
    waiting = upload(ann, "C-1,CLP,5\nC-2,USD,1", "ACME", skip: true)
    expect outcomes(waiting) == ["skipped in batch {first}", "100"]
    expect void(root, first).status() == 200 and record(root, "CLP", 0).status() == 200
    _ = import_batch(ann, "C-1,CLP,5", "ACME")
    expect stored_units() == ["500", "5"]

    id = waiting.int_at("id")
    committed = commit(ann, id)
    expect committed.status() == 201 and counts(committed) == (1, some(1))
    expect committed.json_at("totals")
      == `[{"currency":"USD","exponent":2,"minor_units":"100","amount":"1.00"}]`
    expect ann.get("/batches/{id}").json_at("skipped") == `[{"line":2,"reference":"C-1"}]`
  })
}

// ## Correcting one that batches have used

test "an exponent can be corrected once its batches are voided, and they stay as they were" {
  with_partners(() => {
    (root, ann) = (admin(), add_operator("ann"))
    expect record(root, "KRW", 2).status() == 200
    (k, m) = (import_batch(ann, "K-1,KRW,5", "ACME"), import_batch(ann, "KRW,7"))
    waiting = upload_id(ann, "K-2,KRW,9", "ACME")
    voided = void(root, k)
    as_voided = ann.get("/batches/{k}")
    expect is_refused(record(root, "KRW", 0), 409, "exponent_in_use")
    expect void(root, m).status() == 200 and record(root, "KRW", 0).status() == 200
    expect is_refused(commit(ann, waiting), 409, "exponent_changed")
    n = import_batch(ann, "K-1,KRW,5", "ACME")
    expect outcomes(ann.get("/batches/{n}")) == ["5"]
    expect is_refused(record(root, "KRW", 2), 409, "exponent_in_use")
    expect record(root, "KRW", 0).status() == 200

    restart_after(1s)
    expect voided.json_at("totals")
      == `[{"currency":"KRW","exponent":2,"minor_units":"500","amount":"5.00"}]`
    expect ann.get("/batches").json_at("items.2") == voided.body
    expect ann.get("/batches/{k}").body == as_voided.body
    traced = payments(ann, "ACME", "K-1")
    expect ids_in(traced, "batch_id") == [n, k]
    expect [0, 1].map(at => traced.text_at("items.{at}.minor_units")) == ["5", "500"]
    expect [0, 1].map(at => traced.text_at("items.{at}.amount")) == ["5", "5.00"]
    expect traced.json_at("items.1.voided") == voided.json_at("voided")
  })
}

test "when a void, a commit and a correction race, no live line is left at another exponent" {
  set_time_limit(5m)
  with_server(() => {
    (root, ann) = (admin(), add_operator("ann"))
    (wrong, waiting) = (import_batch(ann, "USD,1"), upload_id(ann, "USD,2"))
    replies = simulate(only: [], () => tasks.map_index(3, i => match i {
      0 => void(root, wrong)
      1 => commit(ann, waiting)
      else => record(root, "USD", 3)
    }))

    expect replies[0].status() == 200 and lines_at_another_exponent().is_empty()
    if replies[2].status() == 200 {
      expect is_refused(replies[1], 409, "exponent_changed") and stored_units() == ["100"]
    } else {
      expect is_refused(replies[2], 409, "exponent_in_use") and replies[1].status() == 201
      expect void(root, waiting).status() == 200 and record(root, "USD", 3).status() == 200
    }

    expect ann.get("/batches/{wrong}").text_at("lines.0.amount") == "1.00"
  })
}

test "the database keeps a batch at the recorded exponent until it's voided" {
  with_server(() => {
    (root, rule) = (admin(), "live_total_has_recorded_exponent")
    id = import_batch(root, "USD,1")
    expect breaks("delete from currency where code = 'USD'", rule)
    expect void(root, id).status() == 200
    run_sql("update currency set exponent = 3 where code = 'USD'")
    expect breaks(
      """
        with header as (insert into batch select 9, id, 'a.csv', '', 1 from st_member),
          totals as (insert into batch_total values (9, 'USD', 2, 100))
        insert into batch_line values (9, 0, 2, 'USD', '1', 2, 100)
        """,
      rule,
    )
  })
}
