// Keeps a clean upload, and how it was shown, until its operator commits it.
import error
import json { Json }
import sql { Row }
import server/db { Tx }
import server/http { SignedIn }
import server/row
import ./access { Uploader }
import ./batch_file { FileLine }
import ./review { Exponents, Payment, Review, Terms }
import ./upload_form { Submission }
import ./views { Line }

// ## What was shown

// The exponents that an upload's new lines were shown with, and the numbers of its skipped lines.
pub data Shown { exponents: Exponents, skipped: Set<Int> = Set() }
pub Shown is Json { is_saved = true }

// It has just the exponents that the file's new lines were converted by, and just its skipped
// lines.
pub spec fn Shown.is_of(self, lines: [FileLine], terms: Terms) -> Bool {
  review.are_used(@exponents, review.new_lines(lines, terms), terms.exponents)
    and every line in lines { @skipped.has(line.number) == review.is_skipped(line, terms) }
}

pub spec fn Shown.to_import(self, lines: [FileLine]) -> [FileLine] {
  lines.filter(line => not @skipped.has(line.number))
}

pub spec fn Shown.to_skip(self, lines: [FileLine]) -> [FileLine] {
  lines.filter(line => @skipped.has(line.number))
}

pub fn Shown.of(reviewed: Review) -> Shown {
  claim every code: Text {
    result.exponents.get(code) == reviewed.totals.get(code)?.exponent
  }

  claim every number: Int {
    result.skipped.has(number) == reviewed.skips.any(skip => skip.line_number == number)
  }

  Shown {
    exponents: Map.of_pairs(reviewed.totals.map((code, total) => (copy code, total.exponent))),
    skipped: Set.of(reviewed.skips.map(skip => skip.line_number)),
  }
}

// This joins the claims of uploading to those of committing. By the exponents that were kept,
// what's left of a file that was shown as clean is still clean, and the lines that are saved are
// just those that were shown as converted.
pub proof fn what_is_saved_was_shown(
  lines: [FileLine],
  terms: Terms,
  reply_lines: [Line],
  shown: Shown,
  saved: [Payment],
) {
  require review.may_commit(lines, terms), views.show_each_line(reply_lines, lines, terms)
  require shown.is_of(lines, terms)
  claim review.may_commit(shown.to_import(lines), Terms { exponents: shown.exponents })
  claim if review.are_exact(saved, shown.to_import(lines), shown.exponents) {
    converted = reply_lines.filter(line => line is :converted(_))
    converted.size == saved.size
      and every at, payment in saved { converted[at].is_of_payment(payment) }
  }

  new = review.new_lines(lines, terms)
  prove shown.to_import(lines) == new
  review.used_exponents_are_enough(shown.exponents, new, terms.exponents)
  review.new_lines_are_distinct(lines, terms)
  review.clean_lines_are_accepted(lines, terms)
  views.new_lines_are_converted(reply_lines, lines, terms)
}

// ## Storing

pub data Kept is Row {
  partner: Text? = none,
  file_name: Text,
  content: Text,
  shown: json.AsText<Shown>,
}

// Returns the upload's id.
pub fn keep(edit tx: Tx, uploader: Uploader, sent: Submission, shown: Shown) -> Int {
  row.required(tx.execute_one<Int>("""
    insert into {access.own_uploads(uploader.caller)} (partner, file_name, content, shown)
    values ({sent.partner}, {sent.file_name}, {sent.content}, {json.AsText(shown)}) returning id
    """))
}

// Deletes the upload and returns it. A commit that's then refused is rolled back, so it's kept.
pub fn take_out(edit tx: Tx, operator: SignedIn<Text>, id: Int) -> Kept {
  error.found(tx.execute_one<Kept>("""
    delete from {access.own_uploads(operator)} where id = {id} returning *
    """))
}
