// Voiding a batch frees its references, and names the batches that relied on them.
import error
import json
import keys
import tasks
import time
import server/scenarios { anonymous, wait }
import ./helpers {
  add_many_batches, add_operator, adds_up, admin, breaks, commit, database_key, file_a, file_b,
  import_batch, is_refused, keep_locked, live_payments, outcomes, payments, record, restart_after,
  run_sql, skipped_by, taken_references, upload, upload_id, uploads_kept, void, with_batch_a,
  with_partners, with_server,
}

with scenarios, Keys, keys.KeyChecks = database_key()

test "an administrator voids a batch once, and it stays as it was but for that" {
  with_partners(() => {
    (root, ann) = (admin(), add_operator("ann"))
    (other, id) = (import_batch(ann, file_a, "BETA"), import_batch(ann, file_a, "ACME"))
    (as_imported, other_as_imported) = (ann.get("/batches/{id}"), ann.get("/batches/{other}"))
    expect void(ann, id).status() == 403 and void(anonymous(), id).status() == 401
    expect void(root, id + 1).status() == 404
    expect void(root, upload_id(root, "USD,1")).status() == 404

    wait(10m)
    before = Clock.now()
    voided = void(root, id)
    expect voided.status() == 200 and voided.body == ann.get("/batches").json_at("items.0")
    at = voided.text_at("voided.at")
    expect time.parse(at) is some(moment) and before - 1ms <= moment <= Clock.now()
    record_of_void =
      json.object().text("by", "root").text("at", at).text("reason", "sent in error").finish()

    wait(1m)
    expect is_refused(void(root, id, "another reason"), 409, "already_voided")
    expect is_refused(commit(ann, id), 409, "already_committed")
    expect is_refused(record(root, "USD", 3), 409, "exponent_in_use")
    expect ann.get("/batches/{id}").body
      == as_imported.body.replace(`,"lines":`, `,"voided":` + record_of_void + `,"lines":`)
    expect ann.get("/batches/{other}").body == other_as_imported.body
  })
}

test "a void needs a reason of 1 to 200 characters, not all spaces" {
  with_server(() => {
    root = admin()
    id = import_batch(root, "USD,1")
    for reason in List<Text>() + ["", "  ", "\t\n", "\u{a0}\u{200b}", "x".repeat(201), "a\u{0}"] {
      expect void(root, id, reason).status() == 400
    }

    for body in ["", `{}`, `{"reason":null}`, `{"reason":7}`] {
      expect root.post("/batches/{id}/void", body).status() == 400
    }

    reason = each<Text>("x", " x ", "\u{1f4b8}".repeat(200))
    expect void(root, id, reason).text_at("voided.reason") == reason
  })
}

test "a bad reason is refused before a batch that's unknown or already voided" {
  with_server(() => {
    root = admin()
    id = import_batch(root, "USD,1")
    expect void(root, id).status() == 200
    expect void(root, id, "").status() == 400 and void(root, 999, "").status() == 400
    expect is_refused(void(root, id, "wrong"), 409, "already_voided")
    expect void(root, 999, "wrong").status() == 404
  })
}

// ## Freeing references

test "voiding frees a batch's own references, and no others" {
  with_partners(() => {
    (root, ann) = (admin(), add_operator("ann"))
    waiting = upload_id(ann, "INV-2,USD,2\nINV-7,USD,3", "ACME")
    (a, b) = (import_batch(ann, file_a, "ACME"), import_batch(ann, file_a, "BETA"))
    c = import_batch(ann, "INV-7,USD,1", "ACME")
    expect void(root, a).status() == 200
    expect is_refused(commit(ann, waiting), 409, "already_imported")
    expect void(root, c).status() == 200 and commit(ann, waiting).status() == 201

    // Trying again doesn't free what another batch has taken since.
    expect is_refused(void(root, a), 409, "already_voided")
    restart_after(1s)
    expect outcomes(upload(ann, file_a, "ACME"))
      == ["123450", "already_imported in batch {waiting}"]
    expect outcomes(upload(ann, file_a, "BETA")) == List.filled(2, "already_imported in batch {b}")
  })
}

test "when voids race commits that want the same reference, it's never imported twice" {
  set_time_limit(5m)
  with_partners(() => {
    (root, ann) = (admin(), add_operator("ann"))
    ids = List.filled_by(2, _ => upload_id(ann, "A,USD,2", "ACME"))
    wrong = import_batch(ann, "A,USD,1", "ACME")
    replies = simulate(only: [], () => tasks.map_index(4, i => {
      if i < 2 { commit(ann, ids[i]) } else { void(root, wrong, "reason {i}") }
    }))

    voider = if replies[2].status() == 200 { 2 } else { 3 }
    expect is_refused(replies[5 - voider], 409, "already_voided")
    expect ann.get("/batches/{wrong}").json_at("voided") == replies[voider].json_at("voided")
    expect replies[voider].text_at("voided.reason") == "reason {voider}"

    imported = [0, 1].filter(i => not is_refused(replies[i], 409, "already_imported"))
    expect imported.size <= 1 and imported.all(i => replies[i].status() == 201)
    expect live_payments() == imported.map(i => "ACME A {ids[i]}")
    expect taken_references() == live_payments()
  })
}

test "whatever fails during a void, the references are free just if the batch is voided" {
  set_time_limit(5m)
  with_partners(() => {
    root = admin()
    id = import_batch(root, file_a, "ACME")
    first = simulate(() => void(root, id))

    // A request whose client was cut off still runs to its end.
    wait(31s)
    is_voided = live_payments().is_empty()
    expect taken_references() == live_payments() and (is_voided or first.end is not :status(200))
    expect void(root, id).status() == if is_voided { 409 } else { 200 }
    expect upload(root, file_a, "ACME").status() == 201
  })
}

test "the database frees a reference only for a void, and refuses to change a void" {
  with_partners(() => {
    root = admin()
    expect void(root, import_batch(root, file_a, "ACME")).status() == 200
    _ = import_batch(root, file_a, "ACME")
    expect breaks("delete from taken_reference", adds_up)
    expect breaks("update batch_void set reason = 'another'", "void_is_final")
    expect breaks("delete from batch_void", "void_is_kept")
    expect run_sql("truncate batch_void") fails error.Error { code: "55000", .. }
    expect run_sql("truncate taken_reference") fails error.Error { code: "55000", .. }
  })
}

// ## Naming the batches that skipped them

test "a batch says which lines it skipped, and a void names the live batches that skipped its own" {
  with_partners(() => {
    (root, ann) = (admin(), add_operator("ann"))
    a = import_batch(ann, "INV-1,USD,1", "ACME")
    b = import_batch(ann, "INV-1,USD,1\nINV-2,USD,2", "ACME", skip: true)
    c = import_batch(ann, "INV-3,USD,3\nINV-2,USD,2\nINV-1,USD,1", "ACME", skip: true)
    d = import_batch(ann, "INV-1,USD,1\nINV-4,USD,4", "ACME", skip: true)
    _ = import_batch(ann, "INV-1,USD,1", "BETA")
    _ = import_batch(ann, "INV-1,USD,1\nINV-2,USD,2", "BETA", skip: true)

    stored = ann.get("/batches/{c}")
    expect stored.json_at("skipped")
      == `[{"line":3,"reference":"INV-2"},{"line":4,"reference":"INV-1"}]`
    expect stored.int_at("lines.size") == 1 and stored.int_at("lines.0.line") == 2
    expect not ann.get("/batches/{a}").body.contains("skipped")

    expect skipped_by(void(root, d)).is_empty()
    voided = void(root, a)
    expect skipped_by(voided) == [b, c]
    expect skipped_by(void(root, c)).is_empty() and skipped_by(void(root, b)).is_empty()

    restart_after(1s)
    record_of_void = voided.json_at("voided")
    expect ann.get("/batches/{a}").json_at("voided") == record_of_void
    expect ann.get("/batches").json_at("items.5.voided") == record_of_void
    expect payments(ann, "ACME", "INV-1").json_at("items.0.voided") == record_of_void
    expect ann.get("/batches/{c}").json_at("skipped") == stored.json_at("skipped")
  })
}

test "a void names each batch once and by ascending id, whichever batch it first relied on" {
  with_batch_a((ann, a) => {
    root = admin()
    earlier = upload_id(ann, "{file_a}\nINV-5,USD,5", "ACME", skip: true)
    later = import_batch(ann, file_b, "ACME", skip: true)
    expect commit(ann, earlier).status() == 201
    expect skipped_by(void(root, a)) == [earlier, later]
    expect skipped_by(void(root, import_batch(ann, "INV-2,EUR,9", "ACME"))) == [earlier, later]
  })
}

test "a void that has to wait for a commit names that batch" {
  with_batch_a((ann, a) => {
    add_many_batches()
    (root, id) = (admin(), upload_id(ann, file_b, "ACME", skip: true))

    // The commit is held up after it has checked its skipped lines.
    (_, committed, voided) = tasks.all(
      () => keep_locked("select code from partner for update", 300ms),
      () => {
        wait(100ms)
        commit(ann, id)
      },
      () => {
        wait(200ms)
        expect uploads_kept() == 1
        void(root, a)
      },
    )

    expect committed.status() == 201 and skipped_by(voided) == [id]
  })
}

test "however commits that skip race a void, it names just those that were imported" {
  set_time_limit(5m)
  with_batch_a((ann, a) => {
    add_many_batches()
    root = admin()
    files = ["INV-1,USD,1234.5\nA,USD,1", "Z,USD,1\nINV-2,USD,-0.07"]
    ids = files.map(file => upload_id(ann, file, "ACME", skip: true))
    replies = simulate(only: [], () => tasks.map_index(3, i => {
      if i < 2 { commit(ann, ids[i]) } else { void(root, a) }
    }))

    imported = [0, 1].filter(i => not is_refused(replies[i], 409, "skip_changed"))
    expect imported.all(i => replies[i].status() == 201)
    expect skipped_by(replies[2]) == imported.map(i => ids[i])
  })
}
