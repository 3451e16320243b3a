// A commit imports its upload whole and once, or not at all.
import error
import keys
import tasks
import server/scenarios { anonymous, wait }
import ./helpers {
  add_operator, adds_up, admin, batch_with_totals, breaks, commit, database_key, import_batch,
  is_refused, record, rows_stored, run_sql, stored_units, upload, upload_id, uploads_kept,
  with_server,
}

with scenarios, Keys, keys.KeyChecks = database_key()

test "an upload is imported when its own operator commits it, and only once" {
  with_server(() => {
    ann = add_operator("ann")
    id = upload_id(ann, "USD,1234.5\nJPY,-9223372036854775808\nUSD,-0.07")
    expect commit(add_operator("bo"), id).status() == 404 and commit(admin(), id).status() == 404
    expect commit(anonymous(), id).status() == 401 and commit(ann, id + 1).status() == 404
    expect rows_stored() == [0, 0, 0]

    committed = commit(ann, id)
    expect committed.status() == 201 and committed.text_at("totals.1.minor_units") == "123443"
    expect committed.int_at("id") == id and committed.int_at("line_count") == 3
    expect is_refused(commit(ann, id), 409, "already_committed")
    expect stored_units() == ["123450", "-9223372036854775808", "-7"]
    expect uploads_kept() == 0
  })
}

test "a batch whose running total overflows leaves nothing to commit, and no lines" {
  with_server(() => {
    ann = add_operator("ann")
    expect upload(ann, "USD,1\nJPY,9223372036854775807\nJPY,1\nJPY,-1").status() == 422
    expect commit(ann, 1).status() == 404 and rows_stored() == [0, 0, 0]
  })
}

test "a commit checks its file again, and one that's refused leaves nothing behind" {
  with_server(() => {
    ann = add_operator("ann")
    id = upload_id(ann, "USD,1\nJPY,9223372036854775807")
    run_sql("update upload set content = content || {each("JPY,1", "USD,1.000")}")
    expect is_refused(commit(ann, id), 422, "not_clean")
    expect rows_stored() == [0, 0, 0] and uploads_kept() == 1
  })
}

test "of several commits at once, one imports the batch" {
  with_server(() => {
    ann = add_operator("ann")
    id = upload_id(ann, "USD,1\nUSD,2")
    expect tasks.map_index(3, _ => commit(ann, id).status()).sorted() == [201, 409, 409]
    expect stored_units() == ["100", "200"]
  })
}

test "whatever fails during a commit, the batch is whole or absent, and a retry imports it once" {
  set_time_limit(5m)
  with_server(() => {
    ann = add_operator("ann")
    id = upload_id(ann, "USD,1\nJPY,2\nUSD,3")
    first = simulate(() => commit(ann, id))
    at_once = rows_stored()
    expect at_once == [1, 2, 3] or (at_once == [0, 0, 0] and first.end is not :status(201))

    // A commit whose client was cut off still runs to its end.
    wait(31s)
    is_saved = rows_stored() == [1, 2, 3]
    expect is_saved or rows_stored() == [0, 0, 0]
    expect commit(ann, id).status() == if is_saved { 409 } else { 201 }
    expect stored_units() == ["100", "2", "300"]
  })
}

// ## The database's rules

test "the database refuses to rewrite a committed batch" {
  with_server(() => {
    _ = import_batch(add_operator("ann"), "USD,1\nUSD,2")
    expect breaks("update batch set committed_at = now()", "batch_is_final")
    expect breaks("update batch_total set minor_units = 0", "total_is_final")
    expect breaks("update batch_line set minor_units = 0", "line_is_final")
    expect breaks("delete from batch_total", "total_is_kept")
    expect breaks("delete from batch_line where position = 0", "line_is_kept")
    expect breaks("insert into batch_line values (1, 2, 4, 'USD', '5', 2, 500)", adds_up)
    expect breaks("insert into batch_line values (1, 2, 4, 'USD', '0', 2, 0)", adds_up)
    expect breaks("insert into batch_total values (1, 'JPY', 0, 0)", adds_up)
    expect breaks("insert into batch_total values (1, 'JPY', 0, 5)", adds_up)
    expect breaks(
      """
        with lines as (delete from batch_line), totals as (delete from batch_total)
        delete from batch
        """,
      "batch_is_kept",
    )
    expect breaks(
      "update currency set exponent = 3 where code = 'USD'",
      "live_total_has_recorded_exponent",
    )

    // The rules' triggers refuse these too, with a code in place of a rule's name.
    expect run_sql("truncate batch cascade") fails error.Error { code: "55000", .. }
    expect run_sql("truncate batch_total") fails error.Error { code: "55000", .. }
    expect run_sql("truncate batch_line") fails error.Error { code: "55000", .. }
    expect rows_stored() == [1, 1, 2] and stored_units() == ["100", "200"]
  })
}

test "the database takes a batch only if its totals are the sums of its lines" {
  with_server(() => {
    expect record(admin(), "EUR", 2).status() == 200
    expect breaks("insert into batch select 1, id, 'a.csv', '', 1 from st_member", adds_up)
    expect breaks(batch_with_totals([], []), adds_up)
    expect breaks(batch_with_totals(["JPY"], [7]), adds_up)
    expect breaks(batch_with_totals(["JPY", "USD"], [8, 0]), adds_up)
    expect breaks(batch_with_totals(["JPY", "USD"], [0, 7]), adds_up)
    expect breaks(batch_with_totals(["JPY", "EUR"], [7, 0]), adds_up)
    expect breaks(batch_with_totals(["JPY", "USD", "EUR"], [7, 0, 0]), adds_up)
    expect rows_stored() == [0, 0, 0]

    run_sql(batch_with_totals(["JPY", "USD"], [7, 0]))
    expect rows_stored() == [1, 2, 4]
  })
}
