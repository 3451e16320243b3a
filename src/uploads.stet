// An operator uploads a batch and sees what each line comes to. Only a clean file is kept, so that
// they can commit it.
import json { Json }
import server/db { Tx }
import server/http { Request, Response }
import server/verbs { Verbs }
import ./access { Uploader }
import ./batch_file
import ./currencies
import ./kept_uploads { Shown, keep }
import ./ledger
import ./review { Review, Terms }
import ./upload_form { Form, Submission }
import ./views { CurrencyTotal, Line }

pub const max_body = 1 << 20

pub fn add_routes(edit router: http.Router<Text>) {
  router.with(http.Options { max_body }, group => group.change("POST /uploads", receive))
}

data Clean is Json { id: Int, partner: Text?, totals: List<CurrencyTotal>, lines: List<Line> }
data NotKept is Json { error: Text, code: Text, lines: List<Line> }

fn receive(uploader: Uploader, edit tx: Tx, request: Request, body: http.Body) -> Response {
  upload(uploader, edit tx, Form.of(request.header("content-type"), body.bytes))
}

fn upload(uploader: Uploader, edit tx: Tx, form: Form) -> Response {
  // The form's own file is judged, by the recorded exponents and by its partner's references.
  // Nothing is skipped unless the form asks for that.
  claim before answer(_, _, sent, terms) {
    terms.may_skip == sent.may_skip
      and (any Submission.of(_, given) returned checked {
        identical(given, form) and checked == sent
      })
      and (any currencies.exponents(_) returned exponents { identical(terms.exponents, exponents) })
      and any ledger.taken_of(_, _, partner, lines, _) returned taken {
        partner == sent.partner and lines == sent.lines and identical(terms.taken, taken)
      }
  }

  claim never uses keep except [answer]
  claim if succeeds {
    any answer returned reply {
      result.status == reply.status and result.bytes() == reply.bytes()
    }
  }

  ledger.look_up_by_index(edit tx)
  sent = Submission.of(edit tx, form)
  terms = Terms {
    exponents: currencies.exponents(edit tx),
    taken: ledger.taken_of(edit tx, uploader.caller, sent.partner, sent.lines),
    may_skip: sent.may_skip,
  }

  answer(uploader, edit tx, sent, terms)
}

// Shows each line, and keeps the file if it can be committed.
fn answer(uploader: Uploader, edit tx: Tx, sent: Submission, terms: Terms) -> Response {
  proved require batch_file.are_in_order(sent.lines)
  spec is_clean = review.may_commit(sent.lines, terms)
  spec new = review.new_lines(sent.lines, terms)

  // Only a clean file that has something new is kept, and with it how it was shown.
  claim before keep(_, _, file, shown) {
    is_clean and new.size > 0 and file == sent and shown.is_of(sent.lines, terms)
  }

  claim if succeeds {
    result.status == if is_clean and new.size > 0 { 201 } else { 422 }
  }

  // A 422 shows each line, and says why the file wasn't kept.
  claim if succeeds and result.status == 422 {
    any json.encode<NotKept>(reply) returned body {
      result.bytes() == some(body.bytes)
        and views.show_each_line(reply.lines, sent.lines, terms)
        and reply.code == if is_clean { "nothing_new" } else { "not_clean" }
    }
  }

  // A 201 shows each line too, with the new lines' totals, and the kept file's id and partner.
  claim if succeeds and result.status == 201 {
    any json.encode<Clean>(reply) returned body {
      result.bytes() == some(body.bytes)
        and views.show_each_line(reply.lines, sent.lines, terms)
        and views.show_totals_of(reply.totals, new, terms.exponents)
        and reply.partner == sent.partner
        and any keep returned kept_id { reply.id == kept_id }
    }
  }

  reviewed = Review.of(sent.lines, terms)
  reply_lines = views.lines_of(reviewed)
  proof views.each_line_is_shown(reply_lines, reviewed, sent.lines, terms)
  if not reviewed.is_clean() {
    summary =
      "{reviewed.refusals.size} of {sent.lines.size.with_noun("line", "lines")} can't be imported"
    return not_kept("not_clean", summary, reply_lines)
  }

  if reviewed.payments.is_empty() {
    return not_kept("nothing_new", "every line has already been imported", reply_lines)
  }

  shown = Shown.of(reviewed)
  proof review.imported_lines_are_skipped(reviewed, sent.lines, terms)
  proof review.used_exponents_have_totals(reviewed, new, terms.exponents)
  prove shown.is_of(sent.lines, terms)
  id = keep(edit tx, uploader, sent, shown)
  totals = views.totals_of(reviewed.totals)
  proof views.each_total_is_shown(totals, reviewed, new, terms.exponents)
  http.json(201, json.encode(Clean { id, partner: sent.partner, totals, lines: reply_lines }))
}

fn not_kept(code: Str, summary: Str, take lines: List<Line>) -> Response {
  http.json(422, json.encode(NotKept { error: summary, code, lines }))
}
