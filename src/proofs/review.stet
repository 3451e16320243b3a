// Lemmas about running totals, for the claims in review.stet.
part of review

proof fn same_totals(payments: [Payment], lines: [FileLine], exponents: Exponents) {
  require are_exact(payments, lines, exponents)
  claim every currency: Text {
    total_of(payments, currency) == file_total(lines, exponents, currency)
  }

  if lines.size > 0 {
    same_totals(payments[..lines.size - 1], lines[..lines.size - 1], exponents)
  }
}

proof fn one_more_line(lines: [FileLine], line: FileLine, exponents: Exponents) {
  claim may_commit(lines + [line], exponents)
    == (may_commit(lines, exponents)
      and is_convertible(line, exponents)
      and line.entry is some(entry)
      and amount.fits_64_bits(
        file_total(lines, exponents, entry.currency) + worth(line, exponents, entry.currency)
      ))

  longer = lines + [line]
  prove every count in 0..=lines.size { longer[..count] == lines[..count] }
}
