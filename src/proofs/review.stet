// Lemmas about running totals, for the claims in review.stet.
part of review

pub proof fn same_totals(payments: [Payment], lines: [FileLine], exponents: Exponents) {
  require are_exact(payments, lines, exponents)
  claim every currency: Text {
    total_of(payments, currency) == file_total(lines, exponents, currency)
  }

  if lines.size > 0 {
    same_totals(payments[..lines.size - 1], lines[..lines.size - 1], exponents)
  }
}

proof fn one_more_line(lines: [FileLine], line: FileLine, exponents: Exponents) {
  claim amounts_fit(lines + [line], exponents)
    == (amounts_fit(lines, exponents)
      and is_convertible(line, exponents)
      and line.entry is some(entry)
      and amount.fits_64_bits(
        file_total(lines, exponents, entry.currency) + worth(line, exponents, entry.currency)
      ))

  longer = lines + [line]
  prove every count in 0..=lines.size { longer[..count] == lines[..count] }
}

pub proof fn clean_lines_are_accepted(lines: [FileLine], exponents: Exponents, taken: Taken) {
  require may_commit(lines, exponents, taken)
  claim accepted(lines, exponents, taken) == lines
  claim every at in 0..lines.size { reason_at(lines, at, exponents, taken) is none }

  if lines.last() is some(last) {
    earlier = lines[..lines.size - 1]
    one_more_line(earlier, last, exponents)
    clean_lines_are_accepted(earlier, exponents, taken)
  }
}

// A file is judged by the exponents of its own currencies alone.
pub proof fn used_exponents_are_enough(used: Exponents, lines: [FileLine], exponents: Exponents) {
  require are_used(used, lines, exponents)
  claim amounts_fit(lines, used) == amounts_fit(lines, exponents)

  prove every count in 0..=lines.size {
    every currency: Text {
      file_total(lines[..count], used, currency) == file_total(lines[..count], exponents, currency)
    }
  }
}
