// Lemmas about running totals, for the claims in review.stet.
part of review

pub proof fn same_totals(payments: [Payment], lines: [FileLine], exponents: Exponents) {
  require are_exact(payments, lines, exponents)
  claim every currency: Text {
    total_of(payments, currency) == file_total(lines, exponents, currency)
  }

  if lines.size > 0 {
    same_totals(payments[..lines.size - 1], lines[..lines.size - 1], exponents)
  }
}

proof fn one_more_line(lines: [FileLine], line: FileLine, exponents: Exponents) {
  claim amounts_fit(lines + [line], exponents)
    == (amounts_fit(lines, exponents)
      and is_convertible(line, exponents)
      and line.entry is some(entry)
      and amount.fits_64_bits(
        file_total(lines, exponents, entry.currency) + worth(line, exponents, entry.currency)
      ))

  longer = lines + [line]
  prove every count in 0..=lines.size { longer[..count] == lines[..count] }
}

proof fn one_more_to_commit(lines: [FileLine], line: FileLine, exponents: Exponents, taken: Taken) {
  spec new = new_lines(lines, exponents, taken)
  claim new_lines(lines + [line], exponents, taken)
    == if is_imported(line, exponents, taken) { new } else { new + [line] }
  claim may_commit(lines + [line], exponents, taken)
    == (may_commit(lines, exponents, taken) and match references.problem_after(lines, line, taken) {
      some(:imported(_)) => is_imported(line, exponents, taken)
      some(:malformed) | some(:repeated(_)) => false
      none => reason_after(new, line, exponents) is none
    })

  one_more_line(new, line, exponents)
}

pub proof fn clean_lines_are_accepted(lines: [FileLine], exponents: Exponents, taken: Taken) {
  require may_commit(lines, exponents, taken)
  claim accepted(lines, exponents, taken) == new_lines(lines, exponents, taken)
  claim every at in 0..lines.size { reason_at(lines, at, exponents, taken) is none }

  if lines.last() is some(last) {
    earlier = lines[..lines.size - 1]
    one_more_to_commit(earlier, last, exponents, taken)
    clean_lines_are_accepted(earlier, exponents, taken)
  }
}

// A file is judged by the exponents of its own currencies alone.
pub proof fn used_exponents_are_enough(used: Exponents, lines: [FileLine], exponents: Exponents) {
  require are_used(used, lines, exponents)
  claim amounts_fit(lines, used) == amounts_fit(lines, exponents)

  prove every count in 0..=lines.size {
    every currency: Text {
      file_total(lines[..count], used, currency) == file_total(lines[..count], exponents, currency)
    }
  }
}

// What's left of a clean file once its imported lines are skipped is clean by itself.
pub proof fn new_lines_are_distinct(lines: [FileLine], exponents: Exponents, taken: Taken) {
  require references.are_distinct(lines)
  claim references.are_distinct(new_lines(lines, exponents, taken))

  if lines.size > 0 {
    new_lines_are_distinct(lines[..lines.size - 1], exponents, taken)
  }
}

pub proof fn imported_lines_are_skipped(
  reviewed: Review,
  lines: [FileLine],
  exponents: Exponents,
  taken: Taken,
) {
  require reviewed.is_clean(), reviewed.accounts_for(lines, exponents, taken)
  claim every line in lines {
    reviewed.skips.any(skip => skip.line_number == line.number)
      == is_imported(line, exponents, taken)
  }
}

pub proof fn used_exponents_have_totals(reviewed: Review, lines: [FileLine], exponents: Exponents) {
  require are_exact(reviewed.payments, lines, exponents)
  claim every code: Text {
    reviewed.totals.get(code)?.exponent
      == if is_named(code, lines) { exponents.get(code) } else { none }
  }
}
