// What an earlier version wrote still opens, and can be worked with. The oldest version comes
// first.
import keys
import sql
import server/db
import server/scenarios { as_user }
import server/test_db
import ../database
import ../main
import ./helpers {
  adds_up, admin, admin_settings, breaks, commit, counts, database_key, disable, file_b,
  import_batch, is_refused, is_signed_in, outcomes, record, run_sql, skipped_by, stored_units,
  try_log_in, upload, void,
}

with scenarios, Keys, keys.KeyChecks = database_key()

const borrowed_password: Str = "the password of root"

// Starts the server on rows that an earlier version wrote. Every account borrows root's password,
// since a hash from outside this run wouldn't match.
fn upgrade_from(version: [db.Step], inserts: [Sql], scene: fn()) {
  test_db.run(main.main, version, settings: admin_settings, inserts: inserts, () => {
    run_sql("update st_member set stamp = (select stamp from st_member where name = 'root')")
    scene()
  })
}

test "a batch from before totals were checked survives that migration" {
  inserts: List<Sql> = [
    "insert into currency values ('USD', 2), ('JPY', 0)",
    "insert into st_member (id, name, login_name, stamp) values ('m1', 'ann', 'ann', '')",
    """
      with header as (insert into batch values (1, 'm1', 'a.csv', '', 2)),
        totals as (insert into batch_total values (1, 'USD', 2, 0))
      insert into batch_line values (1, 0, 2, 'USD', '1', 2, 100), (1, 1, 3, 'USD', '-1', 2, -100)
      """,
  ]

  upgrade_from(database.first_version, inserts, () => {
    expect admin().get("/batches/1").int_at("lines.size") == 2
    expect breaks("insert into batch_total values (1, 'JPY', 0, 0)", adds_up)
  })
}

test "an operator from before first passwords were tracked can still import" {
  inserts: List<Sql> = [
    "insert into currency values ('USD', 2)",
    "insert into st_member (id, name, login_name, stamp) values ('m1', 'ann', 'ann', '')",
  ]

  upgrade_from(database.up_to_checking_totals, inserts, () => {
    signed_in = try_log_in("ann", borrowed_password)
    expect signed_in.json_at("must_change_password") == "false"
    expect import_batch(as_user("ann").with_login(signed_in), "USD,1234.5") == 1
    expect admin().get("/batches/1").text_at("operator") == "ann"
  })
}

test "a batch and a waiting upload from before there were partners survive, and can be voided" {
  inserts: List<Sql> = [
    "insert into currency values ('USD', 2)",
    "insert into st_member (id, name, login_name, stamp) values ('m1', 'ann', 'ann', '')",
    """
      with header as (insert into batch values (1, 'm1', 'a.csv', 'ab', 1, '2027-01-04T09:00:00Z')),
        totals as (insert into batch_total values (1, 'USD', 2, 150))
      insert into batch_line values (1, 0, 2, 'USD', '1.5', 2, 150)
      """,
    `insert into upload values (2, 'm1', 'b.csv', E'currency,amount\nUSD,7', '{"exponents":{"USD":2}}')`,
  ]

  upgrade_from(database.up_to_first_passwords, inserts, () => {
    root = admin()
    expect root.get("/batches/1").body
      == `{"id":1,"operator_id":"m1","file_name":"a.csv","file_sha256":"ab","line_count":1,"committed_at":"2027-01-04T09:00:00.000Z","operator":"ann",`
        + `"totals":[{"currency":"USD","exponent":2,"minor_units":"150","amount":"1.50"}],`
        + `"lines":[{"status":"converted","line":2,"currency":"USD","written":"1.5","minor_units":"150","amount":"1.50"}]}`

    signed_in = try_log_in("ann", borrowed_password)
    expect commit(as_user("ann").with_login(signed_in), 2).status() == 201
    expect stored_units() == ["150", "700"]
    expect void(root, 2).status() == 200
    expect is_refused(record(root, "USD", 3), 409, "exponent_in_use")
    expect void(root, 1).status() == 200 and record(root, "USD", 3).status() == 200
  })
}

test "a batch and a waiting upload from before skipping survive, and that batch's lines are skipped" {
  inserts: List<Sql> = [
    "insert into currency values ('USD', 2), ('JPY', 0)",
    "insert into partner values ('ACME')",
    "insert into st_member (id, name, login_name, stamp) values ('m1', 'ann', 'ann', '')",
    """
      with header as (insert into batch values (7, 'm1', 'a.csv', 'ab', 1, now(), 'ACME')),
        totals as (insert into batch_total values (7, 'USD', 2, 123450)),
        taken as (insert into taken_reference values ('ACME', 'INV-1', 7))
      insert into batch_line values (7, 0, 2, 'USD', '1234.5', 2, 123450, 'INV-1')
      """,
    `insert into upload values (8, 'm1', 'b.csv', E'reference,currency,amount\nINV-2,USD,-0.07', '{"exponents":{"USD":2}}', now(), 'ACME')`,
  ]

  upgrade_from(database.up_to_partners, inserts, () => {
    ann = as_user("ann").with_login(try_log_in("ann", borrowed_password))
    expect counts(ann.get("/batches/7")) == (1, none) and counts(commit(ann, 8)) == (1, none)
    expect outcomes(upload(ann, file_b, "ACME", skip: true))
      == ["skipped in batch 7", "1000", "skipped in batch 8", "5"]
  })
}

test "older batches and voids survive, and an older first password counts as any administrator's" {
  inserts: List<Sql> = [
    "insert into currency values ('USD', 2), ('KRW', 2)",
    "insert into partner values ('ACME')",
    """
      insert into st_member (id, name, login_name, stamp, role) values
        ('m1', 'ann', 'ann', '', 0), ('m2', 'dee', 'dee', '', 0), ('m3', 'eve', 'eve', '', 0),
        ('m4', 'mia', 'mia', '', 1)
      """,
    "insert into first_password values ('m2', now())",
    """
      with headers as (
          insert into batch values
            (6, 'm1', 'k.csv', 'ab', 1, '2027-01-04T09:00:00Z', null, null),
            (7, 'm1', 'a.csv', 'cd', 1, '2027-01-04T09:00:00Z', 'ACME', null),
            (8, 'm1', 'b.csv', 'ef', 1, '2027-01-04T09:00:00Z', 'ACME', 1)),
        totals as (
          insert into batch_total values (6, 'KRW', 2, 500), (7, 'USD', 2, 100), (8, 'USD', 2, 200)),
        taken as (insert into taken_reference values ('ACME', 'INV-1', 7), ('ACME', 'INV-2', 8)),
        voids as (insert into batch_void values (6, 'm4', '2027-01-05T09:00:00Z', 'wrong'))
      insert into batch_line values
        (6, 0, 2, 'KRW', '5', 2, 500, null), (7, 0, 2, 'USD', '1', 2, 100, 'INV-1'),
        (8, 0, 3, 'USD', '2', 2, 200, 'INV-2')
      """,
    `insert into upload values (9, 'm1', 'c.csv', E'reference,currency,amount\nINV-1,USD,1\nINV-3,USD,3', '{"exponents":{"USD":2},"skipped":[2]}', now(), 'ACME')`,
  ]

  upgrade_from(database.up_to_skipping, inserts, () => {
    root = admin()
    expect record(root, "KRW", 0).status() == 200
    expect root.get("/batches/6").body
      == `{"id":6,"operator_id":"m1","file_name":"k.csv","file_sha256":"ab","line_count":1,"committed_at":"2027-01-04T09:00:00.000Z","operator":"ann",`
        + `"totals":[{"currency":"KRW","exponent":2,"minor_units":"500","amount":"5.00"}],`
        + `"voided":{"by":"mia","at":"2027-01-05T09:00:00.000Z","reason":"wrong"},`
        + `"lines":[{"status":"converted","line":2,"currency":"KRW","written":"5","minor_units":"500","amount":"5.00"}]}`
    expect root.get("/batches/8").body
      == `{"id":8,"operator_id":"m1","partner":"ACME","file_name":"b.csv","file_sha256":"ef","line_count":1,"skipped_count":1,"committed_at":"2027-01-04T09:00:00.000Z","operator":"ann",`
        + `"totals":[{"currency":"USD","exponent":2,"minor_units":"200","amount":"2.00"}],`
        + `"lines":[{"status":"converted","line":3,"reference":"INV-2","currency":"USD","written":"2","minor_units":"200","amount":"2.00"}]}`

    // An upload that was waiting is committed as any other is now.
    ann = as_user("ann").with_login(try_log_in("ann", borrowed_password))
    expect commit(ann, 9).status() == 201
    expect root.get("/batches/9").json_at("skipped") == `[{"line":2,"reference":"INV-1"}]`
    expect skipped_by(void(root, 7)) == [9]

    // It takes an administrator's disabling, even if they were disabled before.
    expect disable(root, "eve").status() == 204
    if each(false, true) {
      run_sql("update st_member set disabled = true where name = 'mia'")
    }

    expect try_log_in("dee", borrowed_password).status() == 200
    expect disable(root, "mia").status() == 204
    expect is_refused(try_log_in("dee", borrowed_password), 403, "shut_out") and is_signed_in(ann)
  })
}
