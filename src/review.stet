// Converts each line of a batch, skips it or says why it can't be imported, and keeps each
// currency's running total.
import json { Json }
import sql { Row }
import ./amount { Exponent }
import ./batch_file { FileLine, Layout }
import ./references { Problem, Taken }

part proofs/review

pub type Exponents = Map<Text, Exponent>

// What a file's lines are judged by. A line whose reference is taken is refused, unless the
// operator has chosen `may_skip`, and it's the very payment that was imported.
pub data Terms { exponents: Exponents, taken: Taken = Map(), may_skip: Bool = false }

pub data Payment {
  line_number: Int,
  reference: Text? = none,
  currency: Text,
  written: Text,
  exponent: Exponent,
  minor_units: Int,
}

pub Payment is Row

pub data Total { exponent: Exponent, minor_units: Int }
pub Total is Row

pub table Reason      | message: Str {
  malformed_line      | "The line has to be a currency and an amount, with one comma between them."
  malformed_reference | "The reference has to be 1 to 35 ASCII letters, digits, hyphens, underscores, dots or slashes."
  repeated_reference  | "An earlier line of this file has the same reference."
  already_imported    | "A batch that isn't voided already has this reference from this partner."
  unknown_currency    | "No exponent is recorded for this currency."
  malformed_amount    | "The amount has to be digits, with an optional leading minus and decimal point."
  too_precise         | "The amount has more fractional digits than its currency's exponent."
  amount_out_of_range | "The amount's minor units don't fit in signed 64 bits."
  total_out_of_range  | "This line would take its currency's running total outside signed 64 bits."
}

pub Reason is Json

pub fn Reason.message_for(self, layout: Layout) -> Str {
  if self is :malformed_line and layout is :with_references {
    return "The line has to be a reference, a currency and an amount, with commas between them."
  }

  @message
}

table reason_for(problem: Problem) -> Reason {
  :malformed   => :malformed_reference
  :repeated(_) => :repeated_reference
  :imported(_) => :already_imported
}

// If the reason is about the line's reference, `problem` says more.
pub data Refusal { line: FileLine, reason: Reason, problem: Problem? }

// A line that's left out, because the batch `holder_id` already has its payment.
pub data Skip { line_number: Int, reference: Text, holder_id: Int }

// A line that's skipped or refused adds nothing to its currency's total.
pub type Review {
  pub readonly payments: List<Payment> = [],
  pub readonly skips: List<Skip> = [],
  pub readonly refusals: List<Refusal> = [],
  pub readonly totals: Map<Text, Total> = Map(),
}
  claim running_totals_fit(@payments)
  claim totals_add_up(@totals, @payments)

// ## The rules

pub spec fn total_of(payments: [Payment], currency: Text) -> Int {
  payments.sum(payment => if payment.currency == currency { payment.minor_units } else { 0 })
}

// Whoever adds the payments up in order, in 64 bits, never overflows.
pub spec fn running_totals_fit(payments: [Payment]) -> Bool {
  every count in 0..=payments.size {
    every currency: Text { amount.fits_64_bits(total_of(payments[..count], currency)) }
  }
}

// Just the currencies that have a payment have a total, even if that's zero. It's the sum of their
// payments, and has the exponent that each of them has.
pub spec fn totals_add_up(totals: Map<Text, Total>, payments: [Payment]) -> Bool {
  (every currency: Text {
    totals.has(currency) == payments.any(payment => payment.currency == currency)
      and (totals.get(currency)?.minor_units else 0) == total_of(payments, currency)
  })
    and every payment in payments {
      totals.get(payment.currency) is some(total) and total.exponent == payment.exponent
    }
}

pub spec fn references_differ(payments: [Payment]) -> Bool {
  every later, payment in payments {
    every earlier in 0..later {
      payment.reference is none or payments[earlier].reference != payment.reference
    }
  }
}

spec fn is_convertible(line: FileLine, exponents: Exponents) -> Bool {
  line.entry is some(entry)
    and exponents.get(entry.currency) is some(exponent)
    and amount.problem_of(entry.amount, exponent) is none
}

pub spec fn is_exact(payment: Payment, line: FileLine, exponents: Exponents) -> Bool {
  line.entry is some(entry)
    and payment.line_number == line.number
    and payment.reference == entry.reference
    and payment.currency == entry.currency
    and payment.written == entry.amount
    and exponents.get(entry.currency) == some(payment.exponent)
    and amount.problem_of(entry.amount, payment.exponent) is none
    and payment.minor_units == amount.exact_units(entry.amount, payment.exponent)
}

pub spec fn are_exact(payments: [Payment], lines: [FileLine], exponents: Exponents) -> Bool {
  payments.size == lines.size
    and every at, line in lines { is_exact(payments[at], line, exponents) }
}

// What a line is worth in this currency, going by the file alone.
spec fn worth(line: FileLine, exponents: Exponents, currency: Text) -> Int {
  entry = line.entry else return 0
  exponent = exponents.get(entry.currency) else return 0
  if entry.currency == currency { amount.exact_units(entry.amount, exponent) } else { 0 }
}

pub spec fn file_total(lines: [FileLine], exponents: Exponents, currency: Text) -> Int {
  lines.sum(line => worth(line, exponents, currency))
}

pub spec fn amounts_fit(lines: [FileLine], exponents: Exponents) -> Bool {
  (every line in lines { is_convertible(line, exponents) }) and every count in 0..=lines.size {
    every currency: Text {
      amount.fits_64_bits(file_total(lines[..count], exponents, currency))
    }
  }
}

// The line's reference was found to be imported in the same currency, and at the same value.
pub spec fn is_imported(line: FileLine, exponents: Exponents, taken: Taken) -> Bool {
  is_convertible(line, exponents)
    and line.entry is some(entry)
    and entry.reference is some(reference)
    and taken.get(reference) is some(holder)
    and holder.value.currency == entry.currency
    and holder.value.minor_units == worth(line, exponents, entry.currency)
}

pub spec fn is_skipped(line: FileLine, terms: Terms) -> Bool {
  terms.may_skip and is_imported(line, terms.exponents, terms.taken)
}

pub spec fn new_lines(lines: [FileLine], terms: Terms) -> [FileLine] {
  lines.filter(line => not is_skipped(line, terms))
}

// Each line whose reference is taken can be skipped, and the others can be imported.
pub spec fn may_commit(lines: [FileLine], terms: Terms) -> Bool {
  references.are_distinct(lines)
    and (every line in lines {
      if references.batch_of(line, terms.taken) is not none { is_skipped(line, terms) }
    })
    and amounts_fit(new_lines(lines, terms), terms.exponents)
}

pub spec fn is_named(code: Text, lines: [FileLine]) -> Bool {
  lines.any(line => line.entry?.currency == some(code))
}

// `used` has the exponents of the currencies that these lines name, and no others.
pub spec fn are_used(used: Exponents, lines: [FileLine], exponents: Exponents) -> Bool {
  every code: Text {
    used.get(code) == if is_named(code, lines) { exponents.get(code) } else { none }
  }
}

// Why a line can't be converted, whatever the other lines are.
spec fn own_reason(line: FileLine, exponents: Exponents) -> Reason? {
  entry = line.entry else return :malformed_line
  exponent = exponents.get(entry.currency) else return :unknown_currency
  match amount.problem_of(entry.amount, exponent) {
    some(:malformed) => :malformed_amount
    some(:too_precise) => :too_precise
    some(:out_of_range) => :amount_out_of_range
    none => none
  }
}

// Why a line's amount is refused after these have been accepted, or none if it isn't.
spec fn reason_after(earlier: [FileLine], line: FileLine, exponents: Exponents) -> Reason? {
  if own_reason(line, exponents) is some(reason) { return reason }
  currency = (try line.entry).currency
  total = file_total(earlier, exponents, currency) + worth(line, exponents, currency)
  if amount.fits_64_bits(total) { none } else { :total_out_of_range }
}

spec fn accepted(lines: [FileLine], terms: Terms) -> [FileLine] {
  last = lines.last() else return []
  before = lines[..lines.size - 1]
  earlier = accepted(before, terms)
  if references.problem_after(before, last, terms.taken) is not none { return earlier }
  if reason_after(earlier, last, terms.exponents) is none { earlier + [last] } else { earlier }
}

pub spec fn reason_at(lines: [FileLine], at: Int, terms: Terms) -> Reason? {
  line = try lines.get(at)
  match references.problem_after(lines[..at], line, terms.taken) {
    some(:malformed) => return :malformed_reference
    some(:repeated(_)) => return :repeated_reference
    some(:imported(_)) => return if is_skipped(line, terms) { none } else { :already_imported }
    none => {}
  }

  reason_after(accepted(lines[..at], terms), line, terms.exponents)
}

pub spec fn Review.numbers(self) -> [Int] {
  @payments.map(payment => payment.line_number)
    + @skips.map(skip => skip.line_number)
    + @refusals.map(refusal => refusal.line.number)
}

spec fn Skip.is_of(self, line: FileLine, exponents: Exponents, taken: Taken) -> Bool {
  is_imported(line, exponents, taken)
    and @line_number == line.number
    and line.entry?.reference == some(@reference)
    and references.batch_of(line, taken) == some(@holder_id)
}

// There's one for each line, in order, with its number and reference.
pub spec fn stand_for(skips: [Skip], lines: [FileLine]) -> Bool {
  skips.size == lines.size and every at, line in lines {
    skips[at].line_number == line.number and line.entry?.reference == some(skips[at].reference)
  }
}

// Whatever has a line's number is that line's own value, batch or reason.
spec fn Review.agrees_with(self, lines: [FileLine], terms: Terms) -> Bool {
  every at, line in lines {
    (every payment in @payments {
      if payment.line_number == line.number {
        reason_at(lines, at, terms) is none
          and is_exact(payment, line, terms.exponents)
          and references.batch_of(line, terms.taken) is none
      }
    })
      and (every skip in @skips {
        if skip.line_number == line.number {
          reason_at(lines, at, terms) is none
            and is_skipped(line, terms)
            and skip.is_of(line, terms.exponents, terms.taken)
        }
      })
      and every refusal in @refusals {
        if refusal.line.number == line.number {
          reason_at(lines, at, terms) == some(refusal.reason)
            and refusal.line == line
            and refusal.problem == references.problem_after(lines[..at], line, terms.taken)
        }
      }
  }
}

// Each line is a payment, a skip or a refusal, and just once.
pub spec fn Review.accounts_for(self, lines: [FileLine], terms: Terms) -> Bool {
  is_permutation(@numbers(), lines.map(line => line.number)) and @agrees_with(lines, terms)
}

// ## Reviewing

fn convert(line: FileLine, exponents: Exponents) -> Payment {
  claim succeeds == is_convertible(line, exponents)
  claim if succeeds { is_exact(result, line, exponents) }
  claim if own_reason(line, exponents) is some(reason) { fails reason }

  entry = line.entry else fail Reason.malformed_line
  exponent = exponents.get(entry.currency) else fail Reason.unknown_currency
  minor_units = amount.to_units(entry.amount, exponent) catch problem {
    fail match problem {
      :malformed => Reason.malformed_amount
      :too_precise => Reason.too_precise
      :out_of_range => Reason.amount_out_of_range
    }
  }

  Payment {
    line_number: line.number,
    reference: entry.reference,
    currency: entry.currency,
    written: entry.amount,
    exponent,
    minor_units,
  }
}

// Returns none unless the line converts to the value that its reference was imported at.
pub fn Skip.of(line: FileLine, exponents: Exponents, taken: Taken) -> Skip? {
  claim (result is not none) == is_imported(line, exponents, taken)
  claim if result is some(skip) { skip.is_of(line, exponents, taken) }

  reference = try (try line.entry).reference
  holder = try taken.get(reference)
  payment = convert(line, exponents) catch _ { return none }
  if payment.currency != holder.value.currency or payment.minor_units != holder.value.minor_units {
    return none
  }

  Skip { line_number: line.number, reference, holder_id: holder.batch_id }
}

fn Review.add(edit self, take payment: Payment) {
  proved require every earlier in @payments {
    if earlier.currency == payment.currency { earlier.exponent == payment.exponent }
  }

  claim succeeds
    == amount.fits_64_bits(total_of(old @payments, old payment.currency) + old payment.minor_units)
  claim @payments == if succeeds { old @payments + [old payment] } else { old @payments }
  claim @skips == old @skips and @refusals == old @refusals
  claim succeeds or fails Reason.total_out_of_range

  so_far = @totals.get(payment.currency)?.minor_units else 0
  minor_units = so_far.checked_add(payment.minor_units) else fail Reason.total_out_of_range
  @totals[payment.currency] = Total { exponent: payment.exponent, minor_units }
  @payments.push(payment)
}

pub fn Review.is_clean(self) -> Bool { @refusals.is_empty() }

pub fn Review.of(lines: [FileLine], terms: Terms) -> Review {
  claim result.payments.size + result.skips.size + result.refusals.size == lines.size
  claim result.is_clean() == may_commit(lines, terms)
  claim if result.is_clean() {
    are_exact(result.payments, new_lines(lines, terms), terms.exponents)
  }

  claim terms.may_skip or result.skips.is_empty()
  claim if batch_file.are_in_order(lines) { result.accounts_for(lines, terms) }

  problems = references.problems_of(lines, terms.taken)
  var review = Review {}
  for at, line in lines {
    invariant review.is_clean() == may_commit(lines[..at], terms)
    invariant if review.is_clean() {
      are_exact(review.payments, new_lines(lines[..at], terms), terms.exponents)
    }

    // Even after a refusal, the running totals are those of the lines that were accepted.
    invariant are_exact(review.payments, accepted(lines[..at], terms), terms.exponents)
    invariant is_permutation(review.numbers(), lines[..at].map(each => each.number))
    invariant if batch_file.are_in_order(lines) { review.agrees_with(lines, terms) }

    spec new = new_lines(lines[..at], terms)
    proof one_more_to_commit(lines[..at], line, terms)
    spec earlier = review
    proof if review.is_clean() { same_totals(review.payments, new, terms.exponents) }
    proof same_totals(review.payments, accepted(lines[..at], terms), terms.exponents)
    if terms.may_skip
        and problems[at] is some(:imported(_))
        and Skip.of(line, terms.exponents, terms.taken) is some(skip) {
      review.skips.push(skip)
    } else if problems[at] is some(problem) {
      review.refusals.push(Refusal { line, reason: reason_for(problem), problem })
    } else {
      review.add(convert(line, terms.exponents)) catch reason {
        review.refusals.push(Refusal { line, reason, problem: none })
      }
    }

    proof one_more_number(earlier, review, lines, at)
  }

  review
}
