// How lines and totals look in a reply. Minor units are in quotes, since many JSON readers round a
// number of over 15 digits.
import json { Json, QuotedInt }
import ./amount { Exponent }
import ./batch_file { FileLine }
import ./references { Problem }
import ./review { Exponents, Payment, Reason, Refusal, Review, Skip, Terms, Total }

part proofs/views

// The text is that number, with as many fractional digits as the exponent.
spec fn spells(text: [u8], units: Int, exponent: Int) -> Bool {
  amount.is_amount(text)
    and amount.fraction_of(text).size == exponent
    and amount.exact_units(text, exponent) == units
}

// ## Lines

pub data Converted {
  line: Int,
  reference: Text?,
  currency: Text,
  written: Text,
  minor_units: QuotedInt,
  amount: Text,
}

pub data Skipped { line: Int, reference: Text, batch_id: Int }

pub data Refused {
  line: Int,
  text: Text,
  reason: Reason,
  message: Text,
  first_line: Int?,
  batch_id: Int?,
}

pub type Line = converted(Converted) | skipped(Skipped) | refused(Refused)
pub Line is Json { tag = :member("status") }

// The reply has each of the file's lines once and in order, with its own value, batch or reason.
pub spec fn show_each_line(shown: [Line], lines: [FileLine], terms: Terms) -> Bool {
  shown.size == lines.size and every at, line in lines {
    shown[at].shows(line, review.reason_at(lines, at, terms), terms)
      and shown[at].points_to(references.problem_after(lines[..at], line, terms.taken))
  }
}

// Only a repeat has a `first_line`, and only a line that's already imported has a `batch_id`.
spec fn Line.points_to(self, problem: Problem?) -> Bool {
  if self is :skipped(skipped) { return problem == some(:imported(skipped.batch_id)) }
  :refused(refused) = self else return problem is none
  match problem {
    some(:repeated(first_line)) =>
      refused.first_line == some(first_line) and refused.batch_id is none
    some(:imported(batch_id)) => refused.batch_id == some(batch_id) and refused.first_line is none
    some(:malformed) | none => refused.first_line is none and refused.batch_id is none
  }
}

spec fn Line.shows(self, line: FileLine, reason: Reason?, terms: Terms) -> Bool {
  match self {
    :converted(converted) => reason is none
      and line.entry is some(entry)
      and terms.exponents.get(entry.currency) is some(exponent)
      and converted.line == line.number
      and converted.reference == entry.reference
      and converted.currency == entry.currency
      and converted.written == entry.amount
      and Int(converted.minor_units) == amount.exact_units(entry.amount, exponent)
      and spells(converted.amount, Int(converted.minor_units), exponent)
    :skipped(skipped) => reason is none
      and review.is_skipped(line, terms)
      and skipped.line == line.number
      and line.entry?.reference == some(skipped.reference)
    :refused(refused) => reason == some(refused.reason)
      and refused.line == line.number
      and refused.text == line.text
      and refused.message == refused.reason.message_for(line.layout)
  }
}

pub fn Line.of(payment: Payment) -> Line {
  claim result.is_of_payment(payment)

  :converted(Converted.of(payment))
}

pub fn Converted.of(payment: Payment) -> Converted {
  Converted {
    line: payment.line_number,
    reference: payment.reference,
    currency: payment.currency,
    written: payment.written,
    minor_units: QuotedInt(payment.minor_units),
    amount: amount.to_text(payment.minor_units, payment.exponent),
  }
}

fn Line.of_skip(skip: Skip) -> Line {
  :skipped(Skipped { line: skip.line_number, reference: skip.reference, batch_id: skip.holder_id })
}

fn Line.of_refusal(refusal: Refusal) -> Line {
  (line, reason) = (refusal.line, refusal.reason)
  :refused(Refused {
    line: line.number,
    text: line.text,
    reason,
    message: reason.message_for(line.layout),
    first_line: if refusal.problem is some(:repeated(first_line)) { first_line } else { none },
    batch_id: if refusal.problem is some(:imported(batch_id)) { batch_id } else { none },
  })
}

fn Line.number(self) -> Int {
  match self {
    :converted(converted) => converted.line
    :skipped(skipped) => skipped.line
    :refused(refused) => refused.line
  }
}

// Returns all of the lines, in the file's order.
pub fn lines_of(reviewed: Review) -> List<Line> {
  claim are_of_review(result, reviewed)

  var lines = reviewed.payments.map(payment => Line.of(payment))
    + reviewed.skips.map(skip => Line.of_skip(skip))
    + reviewed.refusals.map(refusal => Line.of_refusal(refusal))

  prove numbers_of(lines) == reviewed.numbers()
  prove every line in lines { line.is_in(reviewed) }
  lines.sort_by_int(line => line.number())
  lines
}

// ## Totals

pub data CurrencyTotal { currency: Text, exponent: Exponent, minor_units: QuotedInt, amount: Text }
pub CurrencyTotal is Json

spec fn CurrencyTotal.is_in(self, totals: Map<Text, Total>) -> Bool {
  totals.get(@currency) is some(total)
    and @exponent == total.exponent
    and Int(@minor_units) == total.minor_units
    and spells(@amount, total.minor_units, total.exponent)
}

// The reply has each currency once, with its own total.
pub spec fn show_each_total(shown: [CurrencyTotal], totals: Map<Text, Total>) -> Bool {
  is_permutation(shown.map(total => total.currency), totals.keys())
    and every total in shown { total.is_in(totals) }
}

// The same, going by the file alone.
pub spec fn show_totals_of(
  shown: [CurrencyTotal],
  lines: [FileLine],
  exponents: Exponents,
) -> Bool {
  (every code: Text {
    shown.map(total => total.currency).count_of(code) == Int(review.is_named(code, lines))
  })
    and every total in shown {
      exponents.get(total.currency) == some(total.exponent)
        and Int(total.minor_units) == review.file_total(lines, exponents, total.currency)
        and spells(total.amount, Int(total.minor_units), total.exponent)
    }
}

pub fn totals_of(totals: Map<Text, Total>) -> List<CurrencyTotal> {
  claim show_each_total(result, totals)

  var shown = totals.map((currency, total) => CurrencyTotal {
    currency,
    exponent: total.exponent,
    minor_units: QuotedInt(total.minor_units),
    amount: amount.to_text(total.minor_units, total.exponent),
  })

  prove shown.map(total => total.currency) == totals.keys()
  shown.sort_by(total => total.currency[..])
  shown
}
