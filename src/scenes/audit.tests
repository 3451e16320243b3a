// The audit view, and tracing a payment by its reference.
import codec
import keys
import sha256
import time
import server/scenarios { anonymous, wait }
import ./helpers {
  add_operator, admin, commit, database_key, file_a, ids_in, import_batch, payments, restart_after,
  upload, upload_id, void, with_partners, with_server,
}

with scenarios, Keys, keys.KeyChecks = database_key()

test "the audit view shows who imported what and when, newest first" {
  with_server(() => {
    (ann, bo) = (add_operator("ann"), add_operator("bo"))
    uploaded_first = upload_id(bo, "USD,7")
    _ = import_batch(ann, "USD,1.5\nJPY,2")
    _ = upload_id(ann, "USD,9")
    wait(10m)
    before = Clock.now()
    expect commit(bo, uploaded_first).status() == 201

    newest = ann.get("/batches?limit=1")
    expect newest.text_at("items.0.operator") == "bo"
    expect time.parse(newest.text_at("items.0.committed_at")) is some(at)
      and before - 1ms <= at <= Clock.now()

    rest = bo.get("/batches?after={newest.text_at("next")}")
    expect rest.int_at("items.size") == 1 and rest.text_at("items.0.operator") == "ann"
    expect rest.text_at("items.0.file_name") == "acme.csv"
      and rest.int_at("items.0.line_count") == 2
    expect rest.text_at("items.0.file_sha256")
      == codec.hex(sha256.sha256("currency,amount\nUSD,1.5\nJPY,2\n"))
    expect rest.int_at("items.0.totals.size") == 2
    expect rest.text_at("items.0.totals.1.amount") == "1.50"
    expect anonymous().get("/batches").status() == 401
  })
}

test "a committed batch reads back as it was shown, even once its operator is disabled" {
  with_server(() => {
    (root, ann) = (admin(), add_operator("ann"))
    shown = upload(ann, "USD,-0.07\n\nJPY,9223372036854775807\nUSD,001234.5")
    id = shown.int_at("id")
    expect root.get("/batches/{id}").status() == 404
    expect commit(ann, id).status() == 201
    _ = import_batch(ann, "USD,1")

    ann_id = root.get("/batches/{id}").text_at("operator_id")
    expect root.post("/operators/{ann_id}/disable", "").status() == 204
    stored = root.get("/batches/{id}")
    expect stored.json_at("lines") == shown.json_at("lines")
    expect stored.json_at("totals") == shown.json_at("totals")
    expect stored.text_at("operator") == "ann"
    expect anonymous().get("/batches/{id}").status() == 401
  })
}

test "the audit view pages through one partner's batches" {
  with_partners(() => {
    ann = add_operator("ann")
    expect ids_in(ann.get("/batches?partner=ACME"), "id").is_empty()
    (a, b) = (import_batch(ann, file_a, "ACME"), import_batch(ann, file_a, "BETA"))
    c = import_batch(ann, "INV-7,USD,1", "ACME")
    two_columns = import_batch(ann, "USD,1")
    (d, e) = (import_batch(ann, "INV-8,USD,1", "ACME"), import_batch(ann, "INV-9,USD,1", "ACME"))
    expect void(admin(), c).status() == 200

    first = ann.get("/batches?partner=ACME&limit=2")
    second = ann.get("/batches?partner=ACME&limit=2&after={first.text_at("next")}")
    expect ids_in(first, "id") == [e, d] and ids_in(second, "id") == [c, a]
    expect not second.body.contains(`"next"`)
    expect ids_in(ann.get("/batches?partner=BETA"), "id") == [b]
    expect ids_in(ann.get("/batches"), "id") == [e, d, two_columns, c, b, a]
  })
}

// ## Tracing

test "tracing a reference gives each line that has it from that partner, newest batch first" {
  with_partners(() => {
    (root, ann) = (admin(), add_operator("ann"))
    e = upload_id(ann, "INV-1,USD,1234.56\n2027/01.a_b,JPY,1", "ACME")
    expect ids_in(payments(ann, "ACME", "INV-1"), "batch_id").is_empty()
    (a, b) = (import_batch(ann, file_a, "ACME"), import_batch(root, file_a, "BETA"))
    voided = void(root, a)
    restart_after(1s)
    expect commit(ann, e).status() == 201

    traced = payments(ann, "ACME", "INV-1")
    expect ids_in(traced, "batch_id") == [e, a] and ids_in(traced, "line") == [2, 2]
    expect traced.json_at("items.0")
      == `{"status":"converted","line":2,"reference":"INV-1","currency":"USD","written":"1234.56","minor_units":"123456","amount":"1234.56",`
        + `"batch_id":1,"operator":"ann","committed_at":`
        + ann.get("/batches/{e}").json_at("committed_at")
        + "}"
    expect traced.text_at("items.1.minor_units") == "123450"
      and traced.text_at("items.1.operator") == "ann"
    for field in ["committed_at", "voided"] {
      expect traced.json_at("items.1.{field}") == voided.json_at(field)
    }

    expect ids_in(payments(ann, "BETA", "INV-1"), "batch_id") == [b]
    expect payments(ann, "BETA", "INV-1").text_at("items.0.operator") == "root"
    expect ids_in(payments(root, "ACME", "2027/01.a_b"), "line") == [3]
    for reference in ["inv-1", "INV-", "INV_1", "INV-1 ", "%", "INV-1\u{0}"] {
      expect payments(ann, "ACME", reference).body == `{"items":[]}`
    }
  })
}

test "tracing needs a session, a recorded partner and a reference" {
  with_partners(() => {
    root = admin()
    expect root.get("/partners/ACME/payments").status() == 400
    expect payments(root, "ACME", "").status() == 400
    expect payments(anonymous(), "ACME", "INV-1").status() == 401
    for code in ["GAMMA", "acme"] { expect payments(root, code, "INV-1").status() == 404 }
    for code in ["GAMMA", "acme", ""] { expect root.get("/batches?partner={code}").status() == 404 }
  })
}

test "a missing reference is refused before an unknown partner" {
  with_partners(() => {
    ann = add_operator("ann")
    expect ann.get("/partners/NOBODY/payments").status() == 400
    expect payments(ann, "NOBODY", "").status() == 400
    expect payments(ann, "NOBODY", "C-1").status() == 404
  })
}
