// How lines and totals look in a reply. Minor units are in quotes, since many JSON readers round a
// number of over 15 digits.
import json { Json, QuotedInt }
import ./amount { Exponent }
import ./review { Payment, Reason, Review, Total }

pub data Converted {
  line: Int,
  currency: Text,
  written: Text,
  minor_units: QuotedInt,
  amount: Text,
}

pub data Refused { line: Int, text: Text, reason: Reason, message: Text }

pub type Line = converted(Converted) | refused(Refused)
pub Line is Json { tag = :member("status") }

pub fn Line.of(payment: Payment) -> Line {
  :converted(Converted {
    line: payment.line_number,
    currency: payment.currency,
    written: payment.written,
    minor_units: QuotedInt(payment.minor_units),
    amount: amount.to_text(payment.minor_units, payment.exponent),
  })
}

fn Line.number(self) -> Int {
  match self {
    :converted(converted) => converted.line
    :refused(refused) => refused.line
  }
}

// Returns all of the lines, in the file's order.
pub fn lines_of(reviewed: Review) -> List<Line> {
  var lines = reviewed.payments.map(payment => Line.of(payment))
  for refusal in reviewed.refusals {
    (line, reason) = (refusal.line, refusal.reason)
    lines.push(:refused(Refused {
      line: line.number,
      text: line.text,
      reason,
      message: reason.message,
    }))
  }

  lines.sort_by_int(line => line.number())
  lines
}

pub data CurrencyTotal { currency: Text, exponent: Exponent, minor_units: QuotedInt, amount: Text }
pub CurrencyTotal is Json

pub fn totals_of(totals: Map<Text, Total>) -> List<CurrencyTotal> {
  var shown = totals.map((currency, total) => CurrencyTotal {
    currency,
    exponent: total.exponent,
    minor_units: QuotedInt(total.minor_units),
    amount: amount.to_text(total.minor_units, total.exponent),
  })

  shown.sort_by(total => total.currency[..])
  shown
}
