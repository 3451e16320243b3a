// Partners, and the references by which each of their payments is imported only once.
import keys
import sql
import tasks
import server/scenarios { anonymous }
import ./helpers {
  add_operator, adds_up, admin, breaks, commit, database_key, file_a, ids_in, import_batch,
  is_refused, outcomes, payments, record, record_partner, rows_stored, run_sql, saved_rows,
  taken_references, upload, upload_id, uploads_kept, with_partners, with_server,
}

with scenarios, Keys, keys.KeyChecks = database_key()

test "only an administrator records a partner, and everyone sees them in order" {
  with_server(() => {
    (root, ann) = (admin(), add_operator("ann"))
    for code in ["BETA", "ACME", "ACME"] {
      recorded = record_partner(root, code)
      expect recorded.status() == 200 and recorded.body == "\{\"code\":\"{code}\"}"
    }

    for code in ["acme", "AC%20ME", "ABCDEFGHIJKLM"] {
      expect record_partner(root, code).status() == 400
    }

    expect record_partner(ann, "GAMMA").status() == 403
    expect record_partner(anonymous(), "GAMMA").status() == 401
    expect ann.get("/partners").json_at("items") == `[{"code":"ACME"},{"code":"BETA"}]`
  })
}

test "a file with two columns can be imported twice, and shows no partner or reference" {
  with_partners(() => {
    ann = add_operator("ann")
    for _ in 0..2 {
      shown = upload(ann, "USD,1")
      committed = commit(ann, shown.int_at("id"))
      expect committed.status() == 201
      for reply in [
        shown,
        committed,
        ann.get("/batches"),
        ann.get("/batches/{shown.int_at("id")}"),
      ] {
        expect not reply.body.contains("partner") and not reply.body.contains("reference")
      }
    }

    expect upload(ann, "INV-1,USD,1").json_at("lines.0")
      == `{"status":"refused","line":2,"text":"INV-1,USD,1","reason":"malformed_line","message":"The line has to be a currency and an amount, with one comma between them."}`
  })
}

test "each line is imported under the partner and reference that were shown" {
  with_partners(() => {
    ann = add_operator("ann")
    (shown, other) = (upload(ann, file_a, "ACME"), upload(ann, file_a, "BETA"))
    expect shown.status() == 201 and shown.text_at("totals.0.minor_units") == "123443"
    expect shown.json_at("lines.0")
      == `{"status":"converted","line":2,"reference":"INV-1","currency":"USD","written":"1234.5","minor_units":"123450","amount":"1234.50"}`
    expect shown.int_at("lines.1.line") == 3 and shown.text_at("lines.1.reference") == "INV-2"
    expect shown.text_at("lines.1.minor_units") == "-7"

    for (uploaded, partner) in [(shown, "ACME"), (other, "BETA")] {
      id = uploaded.int_at("id")
      committed = commit(ann, id)
      stored = ann.get("/batches/{id}")
      expect committed.status() == 201 and stored.json_at("lines") == shown.json_at("lines")
      for reply in [uploaded, committed, stored] { expect reply.text_at("partner") == partner }
      expect ann.get("/batches").text_at("items.0.partner") == partner
    }
  })
}

test "a commit checks its file's references again" {
  with_partners(() => {
    ann = add_operator("ann")
    id = upload_id(ann, file_a, "ACME")
    run_sql("update upload set content = content || {each("INV-1,USD,1", "INV 3,USD,1")}")
    expect is_refused(commit(ann, id), 422, "not_clean")
    expect rows_stored() == [0, 0, 0] and uploads_kept() == 1
  })
}

// ## Importing each payment once

test "a file that's sent again is refused, unless it's for another partner" {
  with_partners(() => {
    ann = add_operator("ann")
    a = import_batch(ann, file_a, "ACME")
    again = upload(each(ann, admin()), file_a, "ACME")
    expect is_refused(again, 422, "not_clean") and uploads_kept() == 0
    expect outcomes(again) == ["already_imported in batch {a}", "already_imported in batch {a}"]
    expect import_batch(ann, file_a, "BETA") != a
  })
}

test "a line with a reference is refused for the first reason that applies" {
  with_partners(() => {
    ann = add_operator("ann")
    a = import_batch(ann, file_a, "ACME")
    cases: List<(Text, Text)> = [
      ("INV-3,USD,1.000", "too_precise"),
      ("INV-3,USD,1", "repeated_reference on line 2"),
      ("INV-1,XXX,9", "already_imported in batch {a}"),
      ("INV-1,USD,9", "repeated_reference on line 4"),
      ("inv-1,USD,9", "900"),
      (",USD,1", "malformed_reference"),
      ("INV 4,USD,1", "malformed_reference"),
      ("INV-5,USD,1,234.50", "malformed_line"),
      ("INV-5,USD,2", "200"),
      (`"INV-3",USD,1`, "repeated_reference on line 2"),
      ("INV-2,JPY,9223372036854775807", "already_imported in batch {a}"),
      ("2027/01.a_b,JPY,1", "1"),
      ("{"7".repeat(35)},USD,1", "100"),
      ("{"7".repeat(36)},USD,1", "malformed_reference"),
      ("INV-1\u{0},USD,1", "malformed_reference"),
    ]

    shown = upload(ann, cases.map(((text, _)) => copy text).join("\n"), "ACME")
    expect shown.status() == 422 and outcomes(shown) == cases.map(((_, outcome)) => copy outcome)
    expect shown.text_at("lines.7.message").contains("a reference, a currency and an amount")
  })
}

test "an upload reserves nothing, and its commit saves nothing once a reference is taken" {
  with_partners(() => {
    (root, ann) = (admin(), add_operator("ann"))
    late = upload_id(ann, "A,JPY,1\nNULL,USD,2\nZ,USD,3", "ACME")
    first = import_batch(root, "NULL,USD,5", "ACME")
    saved_before = saved_rows()
    expect is_refused(commit(ann, late), 409, "already_imported")
    expect saved_rows() == saved_before and rows_stored() == [1, 1, 1] and uploads_kept() == 1
    expect taken_references() == ["ACME NULL {first}"]

    // These two come first.
    expect is_refused(commit(root, first), 409, "already_committed")
    expect record(root, "JPY", 1).status() == 200
    expect is_refused(commit(ann, late), 409, "exponent_changed")
  })
}

test "of two overlapping commits at once, just one is imported" {
  set_time_limit(5m)
  with_partners(() => {
    desks = [add_operator("ann"), admin()]
    files = ["INV-7,USD,1\nINV-8,USD,2", "INV-8,USD,2\nINV-9,USD,3"]
    ids = List.filled_by(2, i => upload_id(desks[i], files[i], "ACME"))
    replies = simulate(only: [], () => tasks.map_index(2, i => commit(desks[i], ids[i])))

    winner = if replies[0].status() == 201 { 0 } else { 1 }
    expect replies[winner].status() == 201
    expect is_refused(replies[1 - winner], 409, "already_imported")
    expect rows_stored() == [1, 1, 2] and uploads_kept() == 1
    expect taken_references() == [7, 8].map(n => "ACME INV-{n + winner} {ids[winner]}")
    expect ids_in(payments(desks[0], "ACME", "INV-8"), "batch_id") == [ids[winner]]
    expect payments(desks[0], "ACME", ["INV-9", "INV-7"][winner]).int_at("items.size") == 0
  })
}

// Stores batch 9 as another program might, with a line for each reference. An empty text is a null.
fn batch_with_references(partner: Str, of_lines: [Text], taken: [Text]) -> sql.Statement {
  """
    with header as (
      insert into batch select 9, id, 'a.csv', '', {of_lines.size}, now(), nullif({partner}, '')
      from st_member where name = 'root'
    ), lines as (
      insert into batch_line select 9, at, at, 'JPY', '0', 0, 0, nullif(reference, '')
      from unnest({of_lines}::text[]) with ordinality line (reference, at)
    ), totals as (insert into batch_total values (9, 'JPY', 0, 0))
    insert into taken_reference select 'ACME', unnest({taken}::text[]), 9, 'JPY', 0
    """
}

test "the database takes no batch that would import a payment twice" {
  with_partners(() => {
    _ = import_batch(admin(), "OLD,USD,1", "ACME")
    expect breaks(batch_with_references("ACME", ["OLD"], ["OLD"]), "taken_reference_pkey")
    expect breaks(batch_with_references("ACME", ["OLD"], []), adds_up)
    expect breaks(batch_with_references("ACME", ["OLD"], ["A"]), adds_up)
    expect breaks(batch_with_references("ACME", ["A", "A"], ["A"]), adds_up)
    expect breaks(batch_with_references("ACME", ["A", ""], ["A"]), adds_up)
    expect breaks(batch_with_references("BETA", ["A"], ["A"]), adds_up)
    expect breaks(batch_with_references("", ["A"], ["A"]), adds_up)
    expect breaks("update taken_reference set reference = 'A'", adds_up)
    expect breaks("update taken_reference set currency = 'JPY'", adds_up)
    expect breaks("update taken_reference set minor_units = 1", adds_up)

    run_sql(batch_with_references("ACME", ["A", "B"], ["A", "B"]))
    expect rows_stored() == [2, 2, 3]
  })
}
