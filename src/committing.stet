// An operator commits the upload that they were shown, and it becomes a batch.
import codec
import error
import json { Json }
import sha256
import server/db { Tx }
import server/http { Created, SignedIn }
import server/verbs { Verbs }
import ./access
import ./batch_file
import ./currencies
import ./kept_uploads
import ./ledger { Source }
import ./review
import ./views { CurrencyTotal }

pub fn add_routes(edit router: http.Router<Text>) {
  // Saving the largest batch takes over 100 ms of CPU time, and as much again after each conflict.
  // Commits that conflict take turns, at about a second each.
  router.with(http.Options { cpu: 5s, time_limit: 2m }, group => {
    group.change("POST /uploads/:id/commit", commit)
  })
}

data Committed is Json {
  id: Int,
  partner: Text?,
  line_count: Int,
  skipped_count: Int?,
  totals: List<CurrencyTotal>,
}

// The batch takes its upload's id, so an upload can't become two batches.
fn commit(operator: SignedIn<Text>, edit tx: Tx, id: Int) -> Created<Committed> {
  // What's saved is this upload's own file, apart from the lines that were shown as skipped, and
  // under the partner and by the exponents that it was shown with. The others are listed as
  // skipped.
  claim before ledger.commit(_, _, batch_id, source, lines, exponents, skips) {
    any kept_uploads.take_out(_, _, upload_id) returned kept {
      upload_id == id
        and batch_id == id
        and source.partner == kept.partner
        and identical(exponents, kept.shown.value.exponents)
        and any batch_file.lines_of(_) returned in_file {
          batch_file.are_lines_of(in_file, kept.content.lines())
            and lines == kept.shown.value.to_import(in_file)
            and review.stand_for(skips, kept.shown.value.to_skip(in_file))
            and (source.skipped_count else 0) == in_file.size - lines.size
            and source.skipped_count != some(0)
        }
    }
  }

  // No payment is lost. Whatever was shown, each of the file's lines is either saved now, or has
  // just been found to be imported from the same partner, in the same currency and at the same
  // value.
  claim before ledger.commit(_, _, _, source, lines, _, _) {
    any kept_uploads.take_out returned kept {
      any batch_file.lines_of(file) returned in_file {
        file == kept.content and any currencies.exponents(_) returned recorded {
          lines == in_file or any ledger.taken_of(_, _, partner, _, _) returned taken {
            partner == source.partner and every line in in_file {
              lines.has(line) or review.is_imported(line, recorded, taken)
            }
          }
        }
      }
    }
  }

  // The exponents are still the recorded ones.
  claim before ledger.commit(_, _, _, _, _, exponents, _) {
    any currencies.exponents(_) returned recorded {
      every code, exponent in exponents { recorded.get(code) == some(exponent) }
    }
  }

  claim if succeeds { ledger.commit returned _ }

  ledger.look_up_by_index(edit tx)
  if tx.one<Int>("select id from {access.own_batches(operator)} where id = {id}") is not none {
    fail ledger.already_committed()
  }

  kept = kept_uploads.take_out(edit tx, operator, id)
  (shown, recorded) = (kept.shown.value, currencies.exponents(edit tx))
  if shown.exponents.any((code, exponent) => recorded.get(code) != some(exponent)) {
    fail error.conflict(
      "an exponent has changed, so upload the file again",
      code: "exponent_changed",
    )
  }

  file_lines = batch_file.lines_of(kept.content)
  skipped = file_lines.filter(line => shown.skipped.has(line.number))
  lines = file_lines.filter(line => not shown.skipped.has(line.number))
  prove skipped.size + lines.size == file_lines.size
  skips = ledger.check_still_imported(edit tx, operator, kept.partner, skipped, recorded)
  prove skipped.is_empty() or any ledger.taken_of(_, _, partner, _, _) returned taken {
    partner == kept.partner
      and every line in file_lines { lines.has(line) or review.is_imported(line, recorded, taken) }
  }

  source = Source {
    partner: kept.partner,
    file_name: kept.file_name,
    file_sha256: codec.hex(sha256.sha256(kept.content)),
    skipped_count: if skipped.is_empty() { none } else { skipped.size },
  }

  totals = ledger.commit(edit tx, operator, id, source, lines, shown.exponents, skips)
  Created(Committed {
    id,
    partner: kept.partner,
    line_count: lines.size,
    skipped_count: source.skipped_count,
    totals: views.totals_of(totals),
  })
}
