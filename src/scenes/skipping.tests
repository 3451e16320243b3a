// An upload may ask to skip the payments that are already imported. voids.tests has what a later
// void says about them.
import codec
import keys
import sha256
import tasks
import server/scenarios { wait }
import ./helpers {
  add_many_batches, add_operator, admin, breaks, commit, counts, database_key, file_a, file_b,
  file_part, ids_in, import_batch, is_refused, keep_locked, live_payments, outcomes, payments,
  record, restart_after, saved_rows, send_form, taken_references, upload, upload_id, uploads_kept,
  void, with_batch_a, with_partners,
}

with scenarios, Keys, keys.KeyChecks = database_key()

const totals_of_b: Str = `[{"currency":"JPY","exponent":0,"minor_units":"5","amount":"5"},{"currency":"USD","exponent":2,"minor_units":"1000","amount":"10.00"}]`

// ## Uploading

test "an upload skips the lines that are already imported, if it asks to" {
  with_batch_a((ann, a) => {
    refused = upload(ann, file_b, "ACME")
    expect is_refused(refused, 422, "not_clean")
    expect outcomes(refused)
      == ["already_imported in batch {a}", "1000", "already_imported in batch {a}", "5"]

    shown = upload(ann, file_b, "ACME", skip: true)
    expect shown.status() == 201 and shown.json_at("totals") == totals_of_b
    expect outcomes(shown) == ["skipped in batch {a}", "1000", "skipped in batch {a}", "5"]
    expect shown.json_at("lines.0")
      == `{"status":"skipped","line":2,"reference":"INV-1","batch_id":1}`
    expect shown.json_at("lines.2")
      == `{"status":"skipped","line":4,"reference":"INV-2","batch_id":1}`
    expect outcomes(upload(ann, file_b, "BETA", skip: true)) == ["123450", "1000", "-7", "5"]
  })
}

test "a file with nothing new isn't kept" {
  with_batch_a((ann, a) => {
    b = import_batch(admin(), "INV-3,USD,10\nINV-4,JPY,5", "ACME")
    shown = upload(ann, file_b, "ACME", skip: true)
    expect is_refused(shown, 422, "nothing_new") and not shown.body.contains(`"id"`)
    expect outcomes(shown) == [a, b, a, b].map(id => "skipped in batch {id}")
    expect uploads_kept() == 0
  })
}

test "a payment that has changed isn't skipped, and nor is a repeat of a skipped line" {
  with_batch_a((ann, a) => {
    b = import_batch(ann, "INV-3,USD,10\nINV-4,JPY,5", "ACME")
    cases: List<(Text, Text)> = [
      ("INV-1,USD,1234.56", "already_imported in batch {a}"),
      ("INV-2,EUR,-0.07", "already_imported in batch {a}"),
      ("INV-3,USD,10.000", "already_imported in batch {b}"),
      ("INV-4,JPY,005", "skipped in batch {b}"),
      ("INV-4,JPY,5", "repeated_reference on line 5"),
      ("INV-5,JPY,9223372036854775807", "9223372036854775807"),
    ]

    shown = upload(ann, cases.map(((text, _)) => copy text).join("\n"), "ACME", skip: true)
    expect is_refused(shown, 422, "not_clean") and uploads_kept() == 0
    expect outcomes(shown) == cases.map(((_, outcome)) => copy outcome)
    expect shown.text_at("error") == "4 of 6 lines can't be imported"
    expect is_refused(upload(ann, "INV-4,JPY,5\nINV-4,JPY,5", "ACME", skip: true), 422, "not_clean")
  })
}

test "a line isn't skipped for the value that a voided batch or another partner has" {
  with_batch_a((ann, a) => {
    _ = import_batch(ann, "INV-1,USD,1", "BETA")
    expect void(admin(), a).status() == 200
    corrected = import_batch(ann, "INV-0,USD,3\nINV-1,USD,2", "ACME")
    for amount in ["1234.5", "1", "3"] {
      expect outcomes(upload(ann, "INV-1,USD,{amount}", "ACME", skip: true))
        == ["already_imported in batch {corrected}"]
    }

    expect outcomes(upload(ann, "INV-1,USD,2\nINV-2,USD,-0.07", "ACME", skip: true))
      == ["skipped in batch {corrected}", "-7"]
  })
}

test "a respelled reference is a new payment, and a last line needs no line break" {
  with_partners(() => {
    ann = add_operator("ann")
    _ = import_batch(ann, "001,USD,5\nINV-9,USD,7", "ACME")
    file = file_part("reference,currency,amount\n1,USD,5\ninv-9,USD,7\nZ-1,USD,12")
    shown = send_form(ann, [file, :field("partner", "ACME"), :field("skip_imported", "true")])
    expect outcomes(shown) == ["500", "700", "1200"]

    committed = commit(ann, shown.int_at("id"))
    expect committed.status() == 201 and counts(committed) == (3, none)
    expect committed.json_at("totals")
      == `[{"currency":"USD","exponent":2,"minor_units":"2400","amount":"24.00"}]`
  })
}

// ## Committing

test "a commit imports just the new lines, and records the whole file" {
  with_batch_a((ann, a) => {
    shown = upload(ann, file_b, "ACME", skip: true)
    b = shown.int_at("id")
    restart_after(1s)
    committed = commit(ann, b)
    stored = ann.get("/batches/{b}")
    expect committed.status() == 201
    for reply in [committed, stored] {
      expect counts(reply) == (2, some(2)) and reply.json_at("totals") == totals_of_b
    }

    expect stored.json_at("lines") == "[{shown.json_at("lines.1")},{shown.json_at("lines.3")}]"
    expect stored.text_at("file_sha256")
      == codec.hex(sha256.sha256("reference,currency,amount\n{file_b}\n"))
    expect ann.get("/batches").int_at("items.0.skipped_count") == 2
    expect not ann.get("/batches/{a}").body.contains("skipped_count")
    expect ids_in(payments(ann, "ACME", "INV-1"), "batch_id") == [a]
    traced = payments(ann, "ACME", "INV-4")
    expect ids_in(traced, "batch_id") == [b] and ids_in(traced, "line") == [5]
    expect is_refused(commit(ann, b), 409, "already_committed")
    expect is_refused(upload(ann, file_b, "ACME", skip: true), 422, "nothing_new")

    for_beta = commit(ann, upload_id(ann, file_b, "BETA", skip: true))
    expect for_beta.int_at("line_count") == 4 and not for_beta.body.contains("skipped_count")

    // A void frees only the lines that its batch imported.
    expect counts(void(admin(), b)) == (2, some(2))
    again = upload(ann, file_b, "ACME", skip: true)
    expect again.json_at("lines") == shown.json_at("lines")
    expect counts(commit(ann, again.int_at("id"))) == (2, some(2))
    expect taken_references() == live_payments()
  })
}

test "a currency whose lines are all skipped has no total" {
  with_batch_a((ann, _) => {
    shown = upload(ann, "INV-1,USD,1234.5\n\nINV-6,EUR,3", "ACME", skip: true)
    id = shown.int_at("id")
    for reply in [shown, commit(ann, id), ann.get("/batches/{id}")] {
      expect reply.json_at("totals")
        == `[{"currency":"EUR","exponent":2,"minor_units":"300","amount":"3.00"}]`
    }

    expect ids_in(payments(ann, "ACME", "INV-6"), "line") == [4]
  })
}

test "a commit leaves a line out only while a batch that isn't voided has the same payment" {
  with_batch_a((ann, a) => {
    (root, id) = (admin(), upload_id(ann, file_b, "ACME", skip: true))
    expect void(root, a).status() == 200
    _ = import_batch(ann, file_a, "BETA")
    saved_before = saved_rows()
    expect is_refused(commit(ann, id), 409, "skip_changed") and saved_rows() == saved_before

    for changed in ["INV-9,USD,-0.07", "INV-2,USD,0.07", "INV-2,EUR,-0.07"] {
      other = import_batch(ann, "INV-1,USD,1234.5\n{changed}", "ACME")
      expect is_refused(commit(ann, id), 409, "skip_changed")
      expect void(root, other).status() == 200
    }

    // It doesn't matter which batch has them.
    _ = import_batch(root, file_a, "ACME")
    expect counts(commit(ann, id)) == (2, some(2))
  })
}

test "a commit doesn't skip a line that was shown as new, even if it's been imported since" {
  with_batch_a((ann, a) => {
    (root, id) = (admin(), upload_id(ann, file_b, "ACME", skip: true))
    _ = import_batch(root, "INV-3,USD,10", "ACME")
    saved_before = saved_rows()
    expect is_refused(commit(ann, id), 409, "already_imported") and saved_rows() == saved_before

    // These two come first.
    expect void(root, a).status() == 200
    expect is_refused(commit(ann, id), 409, "skip_changed")
    expect record(root, "JPY", 1).status() == 200
    expect is_refused(commit(ann, id), 409, "exponent_changed")
  })
}

test "a commit that's under way skips nothing for a batch whose void has been answered" {
  with_batch_a((ann, a) => {
    add_many_batches()
    (root, id) = (admin(), upload_id(ann, file_b, "ACME", skip: true))
    (_, late, _) = tasks.all(
      () => keep_locked("select id from upload for update", 300ms),
      () => {
        wait(100ms)
        commit(ann, id)
      },
      () => {
        wait(200ms)
        expect void(root, a).status() == 200
        expect uploads_kept() == 1
      },
    )

    expect is_refused(late, 409, "skip_changed")
  })
}

test "when commits that skip race each other and a void, each is as shown or saves nothing" {
  set_time_limit(5m)
  with_batch_a((ann, a) => {
    desks = [ann, admin()]
    ids = desks.map(desk => upload_id(desk, file_b, "ACME", skip: true))
    replies = simulate(only: [], () => tasks.map_index(3, i => {
      if i < 2 { commit(desks[i], ids[i]) } else { void(desks[1], a) }
    }))

    imported = [0, 1].filter(i => replies[i].status() == 201)
    expect replies[2].status() == 200 and imported.size <= 1
    for reply in replies[..2] {
      if reply.status() == 201 {
        expect counts(reply) == (2, some(2))
      } else if not is_refused(reply, 409, "skip_changed") {
        expect is_refused(reply, 409, "already_imported") and imported.size == 1
      }
    }

    expect live_payments() == imported.flat_map(i => ["ACME INV-3 {ids[i]}", "ACME INV-4 {ids[i]}"])

    // Sending the file again brings back what was voided.
    expect commit(ann, upload_id(ann, file_b, "ACME", skip: true)).status() == 201
    expect live_payments().size == 4 and taken_references() == live_payments()
  })
}

test "the database takes no batch that doesn't list what it skipped, and keeps that list" {
  with_batch_a((ann, _) => {
    _ = import_batch(ann, file_b, "ACME", skip: true)
    expect breaks("update batch_skip set reference = 'A'", "skip_is_final")
    expect breaks("delete from batch_skip", "skip_is_kept")
    expect breaks(
      """
        with header as (
            insert into batch select 9, id, 'a.csv', '', 1, now(), 'ACME', 1
            from st_member where name = 'root'),
          totals as (insert into batch_total values (9, 'JPY', 0, 0)),
          taken as (insert into taken_reference values ('ACME', 'A', 9, 'JPY', 0))
        insert into batch_line values (9, 0, 2, 'JPY', '0', 0, 0, 'A')
        """,
      "batch_lists_its_skips",
    )
  })
}
