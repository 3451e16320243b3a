// An operator uploads a batch and sees what each line comes to. Only a clean file is kept, so that
// they can commit it.
import codec
import error
import json { Json }
import sha256
import sql { Row }
import server/db { Tx }
import server/http { Created, Request, Response, SignedIn }
import server/row
import server/verbs { Verbs }
import ./access { Uploader }
import ./batch_file { FileLine }
import ./currencies
import ./database
import ./ledger { Source }
import ./review { Exponents, Payment, Review, Terms }
import ./upload_form { Form, Submission }
import ./views { CurrencyTotal, Line }

pub const max_body = 1 << 20

pub fn add_routes(edit router: http.Router<Text>) {
  router.with(http.Options { max_body }, group => group.change("POST /uploads", receive))

  // Saving the largest batch takes over 100 ms of CPU time, and as much again after each conflict.
  // Commits that conflict take turns, at about a second each.
  router.with(http.Options { cpu: 5s, time_limit: 2m }, group => {
    group.change("POST /uploads/:id/commit", commit)
  })
}

// ## Uploading

// The exponents that an upload's new lines were shown with, and the numbers of its skipped lines.
data Shown { exponents: Exponents, skipped: Set<Int> = Set() }
Shown is Json { is_saved = true }

// It has just the exponents that the file's new lines were converted by, and just its skipped
// lines.
spec fn Shown.is_of(self, lines: [FileLine], terms: Terms) -> Bool {
  review.are_used(@exponents, review.new_lines(lines, terms), terms.exponents)
    and every line in lines { @skipped.has(line.number) == review.is_skipped(line, terms) }
}

spec fn Shown.to_import(self, lines: [FileLine]) -> [FileLine] {
  lines.filter(line => not @skipped.has(line.number))
}

spec fn Shown.to_skip(self, lines: [FileLine]) -> [FileLine] {
  lines.filter(line => @skipped.has(line.number))
}

fn Shown.of(reviewed: Review) -> Shown {
  claim every code: Text {
    result.exponents.get(code) == reviewed.totals.get(code)?.exponent
  }

  claim every number: Int {
    result.skipped.has(number) == reviewed.skips.any(skip => skip.line_number == number)
  }

  Shown {
    exponents: Map.of_pairs(reviewed.totals.map((code, total) => (copy code, total.exponent))),
    skipped: Set.of(reviewed.skips.map(skip => skip.line_number)),
  }
}

fn keep(edit tx: Tx, uploader: Uploader, sent: Submission, shown: Shown) -> Int {
  row.required(tx.execute_one<Int>("""
    insert into {access.own_uploads(uploader.caller)} (partner, file_name, content, shown)
    values ({sent.partner}, {sent.file_name}, {sent.content}, {json.AsText(shown)}) returning id
    """))
}

data Clean is Json { id: Int, partner: Text?, totals: List<CurrencyTotal>, lines: List<Line> }
data NotKept is Json { error: Text, code: Text, lines: List<Line> }

fn receive(uploader: Uploader, edit tx: Tx, request: Request, body: http.Body) -> Response {
  upload(uploader, edit tx, Form.of(request.header("content-type"), body.bytes))
}

fn upload(uploader: Uploader, edit tx: Tx, form: Form) -> Response {
  // The form's own file is judged, by the recorded exponents and by its partner's references.
  // Nothing is skipped unless the form asks for that.
  claim before answer(_, _, sent, terms) {
    terms.may_skip == sent.may_skip
      and (any Submission.of(_, given) returned checked {
        identical(given, form) and checked == sent
      })
      and (any currencies.exponents(_) returned exponents { identical(terms.exponents, exponents) })
      and any ledger.taken_of(_, _, partner, lines, _) returned taken {
        partner == sent.partner and lines == sent.lines and identical(terms.taken, taken)
      }
  }

  claim never uses keep except [answer]
  claim if succeeds {
    any answer returned reply {
      result.status == reply.status and result.bytes() == reply.bytes()
    }
  }

  database.look_up_by_index(edit tx)
  sent = Submission.of(edit tx, form)
  terms = Terms {
    exponents: currencies.exponents(edit tx),
    taken: ledger.taken_of(edit tx, uploader.caller, sent.partner, sent.lines),
    may_skip: sent.may_skip,
  }

  answer(uploader, edit tx, sent, terms)
}

// Shows each line, and keeps the file if it can be committed.
fn answer(uploader: Uploader, edit tx: Tx, sent: Submission, terms: Terms) -> Response {
  proved require batch_file.are_in_order(sent.lines)
  spec is_clean = review.may_commit(sent.lines, terms)
  spec new = review.new_lines(sent.lines, terms)

  // Only a clean file that has something new is kept, and with it how it was shown.
  claim before keep(_, _, file, shown) {
    is_clean and new.size > 0 and file == sent and shown.is_of(sent.lines, terms)
  }

  claim if succeeds {
    result.status == if is_clean and new.size > 0 { 201 } else { 422 }
  }

  // A 422 shows each line, and says why the file wasn't kept.
  claim if succeeds and result.status == 422 {
    any json.encode<NotKept>(reply) returned body {
      result.bytes() == some(body.bytes)
        and views.show_each_line(reply.lines, sent.lines, terms)
        and reply.code == if is_clean { "nothing_new" } else { "not_clean" }
    }
  }

  // A 201 shows each line too, with the new lines' totals, and the kept file's id and partner.
  claim if succeeds and result.status == 201 {
    any json.encode<Clean>(reply) returned body {
      result.bytes() == some(body.bytes)
        and views.show_each_line(reply.lines, sent.lines, terms)
        and views.show_totals_of(reply.totals, new, terms.exponents)
        and reply.partner == sent.partner
        and any keep returned kept_id { reply.id == kept_id }
    }
  }

  reviewed = Review.of(sent.lines, terms)
  reply_lines = views.lines_of(reviewed)
  proof views.each_line_is_shown(reply_lines, reviewed, sent.lines, terms)
  if not reviewed.is_clean() {
    summary =
      "{reviewed.refusals.size} of {sent.lines.size.with_noun("line", "lines")} can't be imported"
    return not_kept("not_clean", summary, reply_lines)
  }

  if reviewed.payments.is_empty() {
    return not_kept("nothing_new", "every line has already been imported", reply_lines)
  }

  shown = Shown.of(reviewed)
  proof review.imported_lines_are_skipped(reviewed, sent.lines, terms)
  proof review.used_exponents_have_totals(reviewed, new, terms.exponents)
  prove shown.is_of(sent.lines, terms)
  id = keep(edit tx, uploader, sent, shown)
  totals = views.totals_of(reviewed.totals)
  proof views.each_total_is_shown(totals, reviewed, new, terms.exponents)
  http.json(201, json.encode(Clean { id, partner: sent.partner, totals, lines: reply_lines }))
}

fn not_kept(code: Str, summary: Str, take lines: List<Line>) -> Response {
  http.json(422, json.encode(NotKept { error: summary, code, lines }))
}

// ## Committing

data Kept is Row {
  partner: Text? = none,
  file_name: Text,
  content: Text,
  shown: json.AsText<Shown>,
}

fn take_kept(edit tx: Tx, operator: SignedIn<Text>, id: Int) -> Kept {
  error.found(tx.execute_one<Kept>("""
    delete from {access.own_uploads(operator)} where id = {id} returning *
    """))
}

data Committed is Json {
  id: Int,
  partner: Text?,
  line_count: Int,
  skipped_count: Int?,
  totals: List<CurrencyTotal>,
}

// The batch takes its upload's id, so an upload can't become two batches.
fn commit(operator: SignedIn<Text>, edit tx: Tx, id: Int) -> Created<Committed> {
  // What's saved is this upload's own file, apart from the lines that were shown as skipped, and
  // under the partner and by the exponents that it was shown with. The others are listed as
  // skipped.
  claim before ledger.commit(_, _, batch_id, source, lines, exponents, skips) {
    any take_kept(_, _, upload_id) returned kept {
      upload_id == id
        and batch_id == id
        and source.partner == kept.partner
        and identical(exponents, kept.shown.value.exponents)
        and any batch_file.lines_of(_) returned in_file {
          batch_file.are_lines_of(in_file, kept.content.lines())
            and lines == kept.shown.value.to_import(in_file)
            and review.stand_for(skips, kept.shown.value.to_skip(in_file))
            and (source.skipped_count else 0) == in_file.size - lines.size
            and source.skipped_count != some(0)
        }
    }
  }

  // No payment is lost. Whatever was shown, each of the file's lines is either saved now, or has
  // just been found to be imported from the same partner, in the same currency and at the same
  // value.
  claim before ledger.commit(_, _, _, source, lines, _, _) {
    any take_kept returned kept {
      any batch_file.lines_of(file) returned in_file {
        file == kept.content and any currencies.exponents(_) returned recorded {
          lines == in_file or any ledger.taken_of(_, _, partner, _, _) returned taken {
            partner == source.partner and every line in in_file {
              lines.has(line) or review.is_imported(line, recorded, taken)
            }
          }
        }
      }
    }
  }

  // The exponents are still the recorded ones.
  claim before ledger.commit(_, _, _, _, _, exponents, _) {
    any currencies.exponents(_) returned recorded {
      every code, exponent in exponents { recorded.get(code) == some(exponent) }
    }
  }

  claim if succeeds { ledger.commit returned _ }

  database.look_up_by_index(edit tx)
  if tx.one<Int>("select id from {access.own_batches(operator)} where id = {id}") is not none {
    fail ledger.already_committed()
  }

  kept = take_kept(edit tx, operator, id)
  (shown, recorded) = (kept.shown.value.exponents, currencies.exponents(edit tx))
  if shown.any((code, exponent) => recorded.get(code) != some(exponent)) {
    fail error.conflict(
      "an exponent has changed, so upload the file again",
      code: "exponent_changed",
    )
  }

  (file_lines, skipped_numbers) = (batch_file.lines_of(kept.content), kept.shown.value.skipped)
  skipped = file_lines.filter(line => skipped_numbers.has(line.number))
  lines = file_lines.filter(line => not skipped_numbers.has(line.number))
  prove skipped.size + lines.size == file_lines.size
  skips = ledger.check_still_imported(edit tx, operator, kept.partner, skipped, recorded)
  prove skipped.is_empty() or any ledger.taken_of(_, _, partner, _, _) returned taken {
    partner == kept.partner
      and every line in file_lines { lines.has(line) or review.is_imported(line, recorded, taken) }
  }

  source = Source {
    partner: kept.partner,
    file_name: kept.file_name,
    file_sha256: codec.hex(sha256.sha256(kept.content)),
    skipped_count: if skipped.is_empty() { none } else { skipped.size },
  }

  totals = ledger.commit(edit tx, operator, id, source, lines, shown, skips)
  Created(Committed {
    id,
    partner: kept.partner,
    line_count: lines.size,
    skipped_count: source.skipped_count,
    totals: views.totals_of(totals),
  })
}

// This joins the claims of `upload` to those of `commit`. By the exponents that were kept, what's
// left of a file that was shown as clean is still clean, and the lines that are saved are just
// those that were shown as converted.
pub proof fn what_is_saved_was_shown(
  lines: [FileLine],
  terms: Terms,
  shown: [Line],
  kept: Shown,
  saved: [Payment],
) {
  require review.may_commit(lines, terms), views.show_each_line(shown, lines, terms)
  require kept.is_of(lines, terms)
  claim review.may_commit(kept.to_import(lines), Terms { exponents: kept.exponents })
  claim if review.are_exact(saved, kept.to_import(lines), kept.exponents) {
    converted = shown.filter(line => line is :converted(_))
    converted.size == saved.size
      and every at, payment in saved { converted[at].is_of_payment(payment) }
  }

  new = review.new_lines(lines, terms)
  prove kept.to_import(lines) == new
  review.used_exponents_are_enough(kept.exponents, new, terms.exponents)
  review.new_lines_are_distinct(lines, terms)
  review.clean_lines_are_accepted(lines, terms)
  views.new_lines_are_converted(shown, lines, terms)
}
