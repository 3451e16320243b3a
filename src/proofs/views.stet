// Lemmas that tie a reply's lines and totals to the file that was reviewed.
part of views

pub spec fn Line.is_of_payment(self, payment: Payment) -> Bool {
  self is :converted(converted)
    and converted.line == payment.line_number
    and converted.reference == payment.reference
    and converted.currency == payment.currency
    and converted.written == payment.written
    and Int(converted.minor_units) == payment.minor_units
    and spells(converted.amount, payment.minor_units, payment.exponent)
}

spec fn Line.is_of_skip(self, skip: Skip) -> Bool {
  self is :skipped(skipped)
    and skipped.line == skip.line_number
    and skipped.reference == skip.reference
    and skipped.batch_id == skip.holder_id
}

spec fn Line.is_of_refusal(self, refusal: Refusal) -> Bool {
  self is :refused(refused)
    and refused.line == refusal.line.number
    and refused.text == refusal.line.text
    and refused.reason == refusal.reason
    and refused.message == refusal.reason.message_for(refusal.line.layout)
    and @points_to(refusal.problem)
}

spec fn Line.is_in(self, reviewed: Review) -> Bool {
  (any payment in reviewed.payments { @is_of_payment(payment) })
    or (any skip in reviewed.skips { @is_of_skip(skip) })
    or any refusal in reviewed.refusals { @is_of_refusal(refusal) }
}

spec fn numbers_of(shown: [Line]) -> [Int] { shown.map(line => line.number()) }

pub spec fn are_of_review(shown: [Line], reviewed: Review) -> Bool {
  is_permutation(numbers_of(shown), reviewed.numbers())
    and numbers_of(shown).sorted((a, b) => a < b)
    and every line in shown { line.is_in(reviewed) }
}

// Sorting a review's payments, skips and refusals by number gives the file's lines in order.
pub proof fn each_line_is_shown(shown: [Line], reviewed: Review, lines: [FileLine], terms: Terms) {
  require batch_file.are_in_order(lines),
    reviewed.accounts_for(lines, terms),
    are_of_review(shown, reviewed)
  claim show_each_line(shown, lines, terms)

  numbers = lines.map(line => line.number)
  permutation_sorted(numbers_of(shown), numbers, (a, b) => a < b)
}

pub proof fn each_total_is_shown(
  shown: [CurrencyTotal],
  reviewed: Review,
  lines: [FileLine],
  exponents: Exponents,
) {
  require review.are_exact(reviewed.payments, lines, exponents),
    show_each_total(shown, reviewed.totals)
  claim show_totals_of(shown, lines, exponents)

  review.same_totals(reviewed.payments, lines, exponents)
  prove every code: Text { reviewed.totals.has(code) == review.is_named(code, lines) }
  prove every code: Text {
    shown.map(total => total.currency).count_of(code) == reviewed.totals.keys().count_of(code)
  } by {
    permutation_count_of(shown.map(total => total.currency), reviewed.totals.keys(), code)
  }
}

// A clean file's converted lines are its new ones, in order.
pub proof fn new_lines_are_converted(shown: [Line], lines: [FileLine], terms: Terms) {
  require shown.size == lines.size,
    every at, line in lines {
      shown[at].shows(line, none, terms)
        and (shown[at] is :skipped(_)) == review.is_skipped(line, terms)
    }

  spec converted = shown.filter(line => line is :converted(_))
  spec new = review.new_lines(lines, terms)
  claim converted.size == new.size
    and every at, line in new { converted[at].shows(line, none, terms) }

  if lines.size > 0 {
    new_lines_are_converted(shown[..lines.size - 1], lines[..lines.size - 1], terms)
  }
}
