import ./references { Holder, Value }

const most: Str = "92233720368547758.07"
const least: Str = "-92233720368547758.08"

fn review(lines: [Text]) -> Review {
  exponents: Exponents = Map.of_pairs([("USD", 2), ("EUR", 2), ("JPY", 0)])
  Review.of(batch_file.lines_of("currency,amount\n{lines.join("\n")}"), Terms { exponents })
}

fn Review.reasons(self) -> List<(Int, Reason)> {
  @refusals.map(refusal => (refusal.line.number, refusal.reason))
}

test "each line is converted by its own currency's exponent" {
  found = review(["USD,1234.5", "JPY,1234", "USD,-0.07"])
  expect found.is_clean()
  expect found.payments.map(payment => payment.minor_units) == [123_450, 1234, -7]
  expect found.totals.get("USD") == Total { exponent: 2, minor_units: 123_443 }
  expect found.totals.get("JPY") == Total { exponent: 0, minor_units: 1234 }
}

test "a currency that nets to zero still has its total, and one with only refused lines has none" {
  found = review(["USD,1", "JPY,1.5", "USD,-1"])
  expect found.totals == Map.of_pairs([("USD", Total { exponent: 2, minor_units: 0 })])
}

test "each bad line has its reason, and the good ones are still converted" {
  found =
    review(["USD,1,000", "usd,1", "USD,+1", "JPY,1.0", "USD,{most}", "EUR,9{most}", "USD,0.01"])
  expect found.payments.map(payment => payment.line_number) == [6]
  expect found.reasons() == [
    (2, :malformed_line),
    (3, :unknown_currency),
    (4, :malformed_amount),
    (5, :too_precise),
    (7, :amount_out_of_range),
    (8, :total_out_of_range),
  ]
}

test "a total that overflows is refused, even if a later line would bring it back" {
  expect review(["USD,{most}", "USD,0.01", "USD,-1"]).reasons() == [(3, :total_out_of_range)]
  expect review(["USD,{least}", "USD,-0.01", "USD,1"]).reasons() == [(3, :total_out_of_range)]
  expect review(["USD,{most}", "USD,-1", "USD,0.01"]).is_clean()
}

test "each currency has its own total, which may reach either end" {
  expect review(["USD,{most}", "EUR,{most}", "USD,{least}", "USD,-{most}", "EUR,0"]).is_clean()
}

fn review_with_references(lines: [Text], may_skip: Bool = true) -> Review {
  exponents: Exponents = Map.of_pairs([("USD", 2), ("EUR", 2)])
  taken: Taken = Map.of_pairs([
    ("OLD", Holder { batch_id: 7, value: Value { currency: "EUR", minor_units: 900 } }),
    ("PAID", Holder { batch_id: 8, value: Value { currency: "USD", minor_units: 150 } }),
  ])

  file = "reference,currency,amount\n{lines.join("\n")}"
  Review.of(batch_file.lines_of(file), Terms { exponents, taken, may_skip })
}

test "a reference is 1 to 35 ASCII letters, digits, hyphens, underscores, dots or slashes" {
  allowed = "ABCDEFGHIJKLMNOPQRSTUVWXYZabcdefghijklmnopqrstuvwxyz0123456789-_./"
  for byte in u8(0)..=255 {
    expect references.is_well_formed("{Char(byte)}") == allowed.bytes.has(byte)
  }

  expect review_with_references(["{"7".repeat(35)},USD,1"]).is_clean()
  bad = each<Text>("", "7".repeat(36), "A ", "A\u{0}", "\u{ff21}", "A\u{feff}", "\"A,1\"")
  expect review_with_references(["{bad},XXX,x", "{bad},USD,1"]).reasons()
    == [(2, :malformed_reference), (3, :malformed_reference)]
}

test "a repeat names the earliest line with its reference, even a refused one, but not a malformed one" {
  found = review_with_references(["A,USD", "", "A,XXX,1", "A,USD,1", "a,USD,1", "\"A\",USD,x"])
  expect found.payments.map(payment => payment.line_number) == [6]
  expect found.refusals.map(refusal => (refusal.reason, refusal.problem)) == [
    (:malformed_line, none),
    (:unknown_currency, none),
    (:repeated_reference, some(:repeated(4))),
    (:repeated_reference, some(:repeated(4))),
  ]
}

test "a line that's refused for its reference adds nothing to the running total" {
  found = review_with_references(["A,USD,0", "A,USD,1", ",USD,1", "OLD,USD,1", "B,USD,{most}"])
  expect found.reasons()
    == [(3, :repeated_reference), (4, :malformed_reference), (5, :already_imported)]
}

test "a line is skipped if it converts to the imported value, however that's written" {
  found = review_with_references(["PAID,USD,{each("1.5", "1.50", "001.5")}", "A,EUR,1"])
  expect found.is_clean() and found.totals.keys() == ["EUR"]
  expect found.skips == [Skip { line_number: 2, reference: "PAID", holder_id: 8 }]
  expect found.payments.map(payment => payment.line_number) == [3]
}

test "nothing is skipped unless the operator has chosen that" {
  found = review_with_references(["PAID,USD,1.5", "OLD,EUR,9"], may_skip: false)
  expect found.skips.is_empty()
  expect found.reasons() == [(2, :already_imported), (3, :already_imported)]
}

test "a payment that has changed is refused and not skipped" {
  changed = each("USD,1.51", "USD,-1.5", "USD,150", "EUR,1.5", "XXX,1.5", "USD,1.500", "USD,+1.5")
  found = review_with_references(["PAID,{changed}", "OLD,USD,1.5", "PAID,USD,1.5"])
  expect found.skips.is_empty()
  expect found.reasons()
    == [(2, :already_imported), (3, :already_imported), (4, :repeated_reference)]
}

test "a skipped line adds nothing to the running total, and can't be repeated" {
  expect review_with_references(["PAID,USD,1.5", "A,USD,{most}"]).is_clean()
  expect review_with_references(["A,USD,{most}", "PAID,USD,1.5"]).is_clean()
  expect review_with_references(["A,USD,{least}", "PAID,USD,1.5", "B,USD,-0.01"]).reasons()
    == [(4, :total_out_of_range)]

  found = review_with_references(["PAID,USD,1.5", "PAID,USD,1.5"])
  expect found.skips.size == 1
  expect found.refusals.map(refusal => refusal.problem) == [some(:repeated(2))]
}
