// What an upload shows and keeps, and what its form has to hold.
import keys
import multipart { Part }
import server/scenarios { Call, Reply, TestClient, anonymous, becomes_true }
import ./helpers {
  add_operator, admin, commit, database_key, file_a, file_b, file_part, form_request, is_refused,
  log_in, restart_after, send_form, upload, upload_id, uploads_kept, with_batch_a, with_partners,
  with_server,
}

with scenarios, Keys, keys.KeyChecks = database_key()

test "an upload shows each line in minor units, and each currency's total" {
  with_server(() => {
    shown = upload(add_operator("ann"), "USD,1234.5\nJPY,9007199254740993\nUSD,-0.07")
    expect shown.status() == 201 and shown.int_at("lines.size") == 3
    expect shown.json_at("lines.0")
      == `{"status":"converted","line":2,"currency":"USD","written":"1234.5","minor_units":"123450","amount":"1234.50"}`
    expect shown.json_at("lines.1.minor_units") == `"9007199254740993"`
    expect shown.text_at("lines.2.minor_units") == "-7"
    expect shown.int_at("totals.size") == 2 and shown.text_at("totals.0.currency") == "JPY"
    expect shown.json_at("totals.1")
      == `{"currency":"USD","exponent":2,"minor_units":"123443","amount":"1234.43"}`
  })
}

test "a refused upload shows each line's value or reason in order, and isn't kept" {
  with_server(() => {
    shown =
      upload(add_operator("ann"), "USD,1.000\nUSD,92233720368547758.07\nUSD,0.01\nX\u{0},1\nJPY,5")
    expect shown.status() == 422 and shown.text_at("error") == "3 of 5 lines can't be imported"
    expect shown.text_at("lines.0.status") == "refused"
    expect shown.text_at("lines.0.reason") == "too_precise"
    expect shown.text_at("lines.0.text") == "USD,1.000"
    expect shown.text_at("lines.1.minor_units") == "9223372036854775807"
    expect shown.text_at("lines.2.reason") == "total_out_of_range"
    expect shown.text_at("lines.3.reason") == "unknown_currency"
    expect shown.int_at("lines.4.line") == 6 and shown.text_at("lines.4.minor_units") == "5"
    expect uploads_kept() == 0
  })
}

test "an upload that's sent twice makes two batches, even with the same idempotency key" {
  with_server(() => {
    ann = add_operator("ann")
    shown = List.filled_by(2, _ => upload(ann.with_header("idempotency-key", "k1"), "USD,1"))
    ids = shown.map(reply => reply.int_at("id"))
    expect shown.all(reply => reply.status() == 201) and ids[0] != ids[1]
    for id in ids { expect commit(ann, id).status() == 201 }

    hashes = ids.map(id => ann.get("/batches/{id}").text_at("file_sha256"))
    expect hashes[0] == hashes[1]
  })
}

test "an upload that nobody commits is deleted after a day" {
  with_server(() => {
    abandoned = upload_id(add_operator("ann"), "USD,1")
    restart_after(2h)
    recent = upload_id(log_in("ann"), "USD,2")
    restart_after(23h)
    expect becomes_true(1m, () => uploads_kept() == 1)
    ann = log_in("ann")
    expect commit(ann, abandoned).status() == 404 and commit(ann, recent).status() == 201
  })
}

// ## The form

const with_references: Str = "reference,currency,amount\nINV-1,USD,1234.5\nINV-2,USD,-0.07"
const without_references: Str = "currency,amount\nUSD,1"

fn partner(code: Str) -> Part { :field("partner", code) }
fn skip(value: Str) -> Part { :field("skip_imported", value) }

// Sends a form that isn't UTF-8, by putting the bytes in place of each `<odd>` in its parts.
fn send_with_bytes(client: TestClient, parts: [Part], odd: [u8]) -> Reply {
  request = form_request(client, parts)
  Call { ..request, binary_body: request.body.bytes.replace("<odd>", odd) }.send()
}

test "an upload needs a session, and one file of text" {
  with_server(() => {
    (ann, file) = (add_operator("ann"), "currency,amount\nUSD,1\n")
    good = file_part(file)
    expect send_form(anonymous(), [good]).status() == 401
    expect send_form(ann, [good, good]).status() == 400
    expect send_form(ann, [:field("file", "USD,1")]).status() == 400
    expect send_form(ann, [:file("other", "a.csv", "text/csv", file.bytes)]).status() == 400
    expect send_with_bytes(ann, [file_part("<odd>")], [0xff, 0xfe]).status() == 400
    expect upload(ann, "").status() == 400
    expect uploads_kept() == 0
  })
}

test "a file with references needs exactly one recorded partner, and any other file needs none" {
  with_partners(() => {
    (ann, file) = (add_operator("ann"), file_part(with_references))
    expect is_refused(send_form(ann, [file]), 400, "bad_partner")
    for code in ["acme", "GAMMA", "", "ACME ", "ACME\u{0}"] {
      expect is_refused(send_form(ann, [file, partner(code)]), 400, "bad_partner")
    }

    for code in ["ACME", "BETA", ""] {
      expect is_refused(send_form(ann, [file, partner("ACME"), partner(code)]), 400, "bad_partner")
      expect is_refused(
        send_form(ann, [file_part(without_references), partner(code)]),
        400,
        "bad_partner",
      )
    }

    malformed = file_part("reference,currency,amount\nUSD,1")
    expect is_refused(send_form(ann, [malformed]), 400, "bad_partner")
    expect is_refused(upload(ann, "", "GAMMA"), 400, "bad_file") and uploads_kept() == 0
  })
}

test "skip_imported has to be sent once, as true, with a file that has references" {
  with_batch_a((ann, _) => {
    content = "reference,currency,amount\n{file_b}"
    (file, acme) = (file_part(content), partner("ACME"))
    for value in ["yes", "false", "", "TRUE", "true "] {
      expect is_refused(send_form(ann, [file, acme, skip(value)]), 400, "bad_skip")
    }

    for second in ["true", ""] {
      expect is_refused(send_form(ann, [file, acme, skip("true"), skip(second)]), 400, "bad_skip")
    }

    plain = file_part(without_references)
    expect is_refused(send_form(ann, [plain, skip("true")]), 400, "bad_skip")

    // These come first.
    expect is_refused(send_form(ann, [file, skip("yes")]), 400, "bad_partner")
    expect is_refused(send_form(ann, [file, partner("GAMMA"), skip("yes")]), 400, "bad_partner")
    expect is_refused(send_form(ann, [plain, acme, skip("true")]), 400, "bad_partner")
    expect is_refused(send_form(ann, [file_part(file_b), acme, skip("yes")]), 400, "bad_file")
    expect uploads_kept() == 0
  })
}

test "a field that isn't UTF-8 is refused as any other wrong value is, and in the same order" {
  with_partners(() => {
    (root, acme) = (admin(), partner("ACME"))
    (file, plain, no_header) =
      (file_part(with_references), file_part(without_references), file_part(file_a))
    odd: List<List<u8>> = [[0xff], [0xc3], [0xed, 0xa0, 0x80], [0xc1, 0x81]]
    for bytes in odd {
      for (bad_partner, bad_skip) in [
        (partner("<odd>"), skip("<odd>")),
        (partner("ACME<odd>"), skip("true<odd>")),
      ] {
        expect is_refused(send_with_bytes(root, [bad_partner, file], bytes), 400, "bad_partner")
        expect is_refused(
          send_with_bytes(root, [acme, bad_partner, file], bytes),
          400,
          "bad_partner",
        )
        expect is_refused(send_with_bytes(root, [acme, bad_skip, file], bytes), 400, "bad_skip")
        expect is_refused(
          send_with_bytes(root, [bad_skip, bad_partner, file], bytes),
          400,
          "bad_partner",
        )
        expect is_refused(send_with_bytes(root, [bad_partner, plain], bytes), 400, "bad_partner")
        expect is_refused(
          send_with_bytes(root, [bad_partner, bad_skip, no_header], bytes),
          400,
          "bad_file",
        )
      }
    }

    // A field that an upload doesn't read is ignored, whatever it holds.
    expect uploads_kept() == 0
    expect send_with_bytes(root, [acme, :field("note", "<odd>"), file], odd[0]).status() == 201
  })
}
