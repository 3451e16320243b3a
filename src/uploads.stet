// An operator uploads a batch and sees what each line comes to. Only a clean file is kept, so that
// they can commit it.
import error
import json { Json }
import multipart
import server/db { Tx }
import server/http { Response, SignedIn }
import server/row
import server/verbs { Verbs }
import ./access
import ./batch_file
import ./currencies
import ./review { Exponents, Review }
import ./views { CurrencyTotal, Line }

pub fn add_routes(edit router: http.Router<Text>) {
  router.with(http.Options { max_body: 1 << 20 }, group => group.change("POST /uploads", upload))
}

// The exponents that an upload was shown with, of the currencies that it uses.
data Shown { exponents: Exponents }
Shown is Json { is_saved = true }

fn Shown.of(reviewed: Review) -> Shown {
  Shown {
    exponents: Map.of_pairs(reviewed.totals.map((code, total) => (copy code, total.exponent))),
  }
}

data Clean is Json { id: Int, totals: List<CurrencyTotal>, lines: List<Line> }
data NotClean is Json { error: Text, code: Text, lines: List<Line> }

fn upload(operator: SignedIn<Text>, edit tx: Tx, form: multipart.Form) -> Response {
  error.check(form.files.size == 1, "send exactly one file", code: "bad_file")
  file = form.file("file")
    else fail error.bad_request("send it in the field named file", code: "bad_file")
  content =
    file.content.utf8() else fail error.bad_request("the file isn't UTF-8", code: "bad_file")
  file_name = file.header.client_file_name

  reviewed = Review.of(batch_file.lines_of(content), currencies.exponents(edit tx))
  lines = views.lines_of(reviewed)
  if not reviewed.is_clean() {
    summary =
      "{reviewed.refusals.size} of {lines.size.with_noun("line", "lines")} can't be imported"
    return http.json(422, json.encode(NotClean { error: summary, code: "not_clean", lines }))
  }

  id = row.required(tx.execute_one<Int>("""
    insert into {access.own_uploads(operator)} (file_name, content, shown)
    values ({file_name}, {content}, {json.AsText(Shown.of(reviewed))}) returning id
    """))

  http.json(201, json.encode(Clean { id, totals: views.totals_of(reviewed.totals), lines }))
}
