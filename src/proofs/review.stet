// Lemmas about running totals, for the claims in review.stet.
part of review

pub proof fn same_totals(payments: [Payment], lines: [FileLine], exponents: Exponents) {
  require are_exact(payments, lines, exponents)
  claim every currency: Text {
    total_of(payments, currency) == file_total(lines, exponents, currency)
  }

  if lines.size > 0 {
    same_totals(payments[..lines.size - 1], lines[..lines.size - 1], exponents)
  }
}

proof fn one_more_line(lines: [FileLine], line: FileLine, exponents: Exponents) {
  claim amounts_fit(lines + [line], exponents)
    == (amounts_fit(lines, exponents)
      and is_convertible(line, exponents)
      and line.entry is some(entry)
      and amount.fits_64_bits(
        file_total(lines, exponents, entry.currency) + worth(line, exponents, entry.currency)
      ))

  longer = lines + [line]
  prove every count in 0..=lines.size { longer[..count] == lines[..count] }
}

proof fn one_more_to_commit(lines: [FileLine], line: FileLine, terms: Terms) {
  spec new = new_lines(lines, terms)
  claim new_lines(lines + [line], terms) == if is_skipped(line, terms) { new } else { new + [line] }
  claim may_commit(lines + [line], terms)
    == (may_commit(lines, terms) and match references.problem_after(lines, line, terms.taken) {
      some(:imported(_)) => is_skipped(line, terms)
      some(:malformed) | some(:repeated(_)) => false
      none => reason_after(new, line, terms.exponents) is none
    })

  one_more_line(new, line, terms.exponents)
}

// The next line's number may join the payments', the skips' or the refusals'.
proof fn one_more_number(earlier: Review, later: Review, lines: [FileLine], at: Int) {
  require 0 <= at < lines.size
  require is_permutation(earlier.numbers(), lines[..at].map(each => each.number))
  require every number: Int {
    later.numbers().count_of(number)
      == earlier.numbers().count_of(number) + Int(number == lines[at].number)
  }

  claim is_permutation(later.numbers(), lines[..at + 1].map(each => each.number))
}

pub proof fn clean_lines_are_accepted(lines: [FileLine], terms: Terms) {
  require may_commit(lines, terms)
  claim accepted(lines, terms) == new_lines(lines, terms)
  claim every at in 0..lines.size { reason_at(lines, at, terms) is none }

  if lines.last() is some(last) {
    earlier = lines[..lines.size - 1]
    one_more_to_commit(earlier, last, terms)
    clean_lines_are_accepted(earlier, terms)
  }
}

// A file is judged by the exponents of its own currencies alone.
pub proof fn used_exponents_are_enough(used: Exponents, lines: [FileLine], exponents: Exponents) {
  require are_used(used, lines, exponents)
  claim amounts_fit(lines, used) == amounts_fit(lines, exponents)

  prove every count in 0..=lines.size {
    every currency: Text {
      file_total(lines[..count], used, currency) == file_total(lines[..count], exponents, currency)
    }
  }
}

// What's left of a clean file once its imported lines are skipped is clean by itself.
pub proof fn new_lines_are_distinct(lines: [FileLine], terms: Terms) {
  require references.are_distinct(lines)
  claim references.are_distinct(new_lines(lines, terms))

  if lines.size > 0 { new_lines_are_distinct(lines[..lines.size - 1], terms) }
}

pub proof fn imported_lines_are_skipped(reviewed: Review, lines: [FileLine], terms: Terms) {
  require reviewed.is_clean(), reviewed.accounts_for(lines, terms)
  claim every line in lines {
    reviewed.skips.any(skip => skip.line_number == line.number) == is_skipped(line, terms)
  }
}

pub proof fn used_exponents_have_totals(reviewed: Review, lines: [FileLine], exponents: Exponents) {
  require are_exact(reviewed.payments, lines, exponents)
  claim every code: Text {
    reviewed.totals.get(code)?.exponent
      == if is_named(code, lines) { exponents.get(code) } else { none }
  }
}
