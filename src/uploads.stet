// An operator uploads a batch and sees what each line comes to. Only a clean file is kept, so that
// they can commit it.
import codec
import error
import json { Json }
import multipart
import sha256
import sql { Row }
import server/db { Tx }
import server/http { Created, Response, SignedIn }
import server/row
import server/verbs { Verbs }
import ./access
import ./batch_file
import ./currencies
import ./ledger { Source }
import ./review { Exponents, Review }
import ./views { CurrencyTotal, Line }

pub fn add_routes(edit router: http.Router<Text>) {
  router.with(http.Options { max_body: 1 << 20 }, group => group.change("POST /uploads", upload))

  // Saving the largest batch takes over 100 ms of CPU time, and as much again after each conflict.
  // Commits that conflict take turns, at about a second each.
  router.with(http.Options { cpu: 5s, time_limit: 2m }, group => {
    group.change("POST /uploads/:id/commit", commit)
  })
}

// The exponents that an upload was shown with, of the currencies that it uses.
data Shown { exponents: Exponents }
Shown is Json { is_saved = true }

fn Shown.of(reviewed: Review) -> Shown {
  Shown {
    exponents: Map.of_pairs(reviewed.totals.map((code, total) => (copy code, total.exponent))),
  }
}

data Clean is Json { id: Int, totals: List<CurrencyTotal>, lines: List<Line> }
data NotClean is Json { error: Text, code: Text, lines: List<Line> }

fn upload(operator: SignedIn<Text>, edit tx: Tx, form: multipart.Form) -> Response {
  error.check(form.files.size == 1, "send exactly one file", code: "bad_file")
  file = form.file("file")
    else fail error.bad_request("send it in the field named file", code: "bad_file")
  content =
    file.content.utf8() else fail error.bad_request("the file isn't UTF-8", code: "bad_file")
  file_name = file.header.client_file_name

  reviewed = Review.of(batch_file.lines_of(content), currencies.exponents(edit tx))
  lines = views.lines_of(reviewed)
  if not reviewed.is_clean() {
    summary =
      "{reviewed.refusals.size} of {lines.size.with_noun("line", "lines")} can't be imported"
    return http.json(422, json.encode(NotClean { error: summary, code: "not_clean", lines }))
  }

  id = row.required(tx.execute_one<Int>("""
    insert into {access.own_uploads(operator)} (file_name, content, shown)
    values ({file_name}, {content}, {json.AsText(Shown.of(reviewed))}) returning id
    """))

  http.json(201, json.encode(Clean { id, totals: views.totals_of(reviewed.totals), lines }))
}

data Kept is Row { file_name: Text, content: Text, shown: json.AsText<Shown> }
data Committed is Json { id: Int, line_count: Int, totals: List<CurrencyTotal> }

// The batch takes its upload's id, so an upload can't become two batches.
fn commit(operator: SignedIn<Text>, edit tx: Tx, id: Int) -> Created<Committed> {
  if tx.one<Int>("select id from {access.own_batches(operator)} where id = {id}") is not none {
    fail ledger.already_committed()
  }

  kept = error.found(tx.execute_one<Kept>("""
    delete from {access.own_uploads(operator)} where id = {id} returning *
    """))

  exponents = currencies.exponents(edit tx)
  if kept.shown.value.exponents.any((code, shown) => exponents.get(code) != some(shown)) {
    fail error.conflict(
      "an exponent has changed, so upload the file again",
      code: "exponent_changed",
    )
  }

  lines = batch_file.lines_of(kept.content)
  source = Source { file_name: kept.file_name, file_sha256: codec.hex(sha256.sha256(kept.content)) }
  totals = ledger.commit(edit tx, operator, id, source, lines, exponents)
  Created(Committed { id, line_count: lines.size, totals: views.totals_of(totals) })
}
