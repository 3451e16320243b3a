// Saves a batch, its totals and its converted lines together, as one value, and keeps track of
// which references are taken or were skipped. package.stet lets no other module write those tables.
import error
import sql { Row }
import server/db { Tx }
import server/db_group
import server/http { SignedIn, Staff }
import ./access
import ./batch_file { FileLine }
import ./references { Holder, Taken, Value }
import ./review { Exponents, Payment, Review, Skip, Terms, Total }

// Call this first in a transaction that looks up a row for each of a batch's lines, even by a
// foreign key. If its statistics say that a table is small, Postgres would otherwise read all of it
// each time. Turning scans off makes some plans look costly, which would set off its compiler.
pub fn look_up_by_index(edit tx: Tx) {
  tx.execute("select set_config('enable_seqscan', 'off', true), set_config('jit', 'off', true)")
}

// ## Committing

// `skipped_count` is how many of the file's lines were left out, or none if none were.
pub data Source {
  partner: Text? = none,
  file_name: Text,
  file_sha256: Text,
  skipped_count: Int? = none,
}

data Header is Row { source: Source, line_count: Int }
pub Source is Row

// A line's key is its position in the batch, counting from 0.
data Batch {
  header: Header? = none,
  totals: Map<Text, Total> = Map(),
  lines: Map<Int, Payment> = Map(),
}

fn Batch.tables(edit self, edit tables: db_group.Tables) {
  tables.row("batch (operator_id, id)", edit @header)
  tables.rows_by_text("batch_total (batch_id, currency)", edit @totals)
  tables.rows("batch_line (batch_id, position)", edit @lines)
}

fn Batch.is_whole(self) -> Bool {
  header = @header else return @totals.is_empty() and @lines.is_empty()
  @lines.size == header.line_count
}

fn by_position(payments: [Payment]) -> Map<Int, Payment> {
  claim result.values() == payments
  claim every at, payment in payments { result.get(at) == some(payment) }

  var lines = Map<Int, Payment>()
  for at, payment in payments {
    invariant lines.values() == payments[..at]
    invariant every key: Int {
      lines.get(key) == if 0 <= key < at { some(payments[key]) } else { none }
    }

    lines[at] = payment
  }

  lines
}

fn Batch.fill(edit self, source: Source, lines: [FileLine], exponents: Exponents) {
  claim succeeds == (old @header is none and review.may_commit(lines, Terms { exponents }))
  claim if fails { identical(self, old self) }
  claim if succeeds {
    @is_whole() and review.are_exact(@lines.values(), lines, exponents)
  }

  claim if succeeds {
    @header?.source == some(source)
      and every at, payment in @lines.values() { @lines.get(at) == some(payment) }
  }

  // These three are about what's stored alone, however it was worked out.
  claim if succeeds { review.running_totals_fit(@lines.values()) }
  claim if succeeds { review.totals_add_up(@totals, @lines.values()) }
  claim if succeeds { review.references_differ(@lines.values()) }

  if @header is not none { fail already_committed() }

  // Other batches' references are left to `take_references`.
  reviewed = Review.of(lines, Terms { exponents })
  if not reviewed.is_clean() {
    fail error.new(422, "the batch isn't clean", code: "not_clean")
  }

  @header = Header { source, line_count: lines.size }
  @totals = reviewed.totals
  @lines = by_position(reviewed.payments)
}

pub fn already_committed() -> error.Error {
  error.conflict("that batch has already been committed", code: "already_committed")
}

// Returns the totals, as they're now stored.
pub fn commit(
  edit tx: Tx,
  operator: SignedIn<Text>,
  id: Int,
  source: Source,
  lines: [FileLine],
  exponents: Exponents,
  skips: [Skip],
) -> Map<Text, Total> {
  claim if succeeds and source.partner is some(partner) {
    record_skips(_, partner, id, skips) returned _
      and any take_references(_, code, batch_id, payments) returned _ {
        code == partner and batch_id == id and any db_group.update<Batch, ()> returned updated {
          payments == updated.1.lines.values()
        }
      }
  }

  key = access.tables_of_own_batches(operator).key(["{id}"])
  (_, saved) = db_group.update(edit tx, key, Batch {}, Batch.tables, Batch.is_whole, batch => {
    // This is what db_group is left to save.
    claim if succeeds {
      (old batch).header is none
        and batch.header?.source == some(source)
        and review.are_exact(batch.lines.values(), lines, exponents)
        and review.running_totals_fit(batch.lines.values())
        and review.totals_add_up(batch.totals, batch.lines.values())
    }

    batch.fill(source, lines, exponents)
  })

  if source.partner is some(partner) {
    take_references(edit tx, partner, id, saved.lines.values())
    record_skips(edit tx, partner, id, skips)
  }

  saved.totals
}

// ## References

data TakenReference is Row { partner: Text, reference: Text, batch_id: Int, value: Value }

type RowLock {}

// Returns those of the lines' references that this partner's batches have taken. With `lock`, they
// stay taken until this transaction ends.
pub fn taken_of(
  edit tx: Tx,
  viewer: SignedIn<Text>,
  partner: Text?,
  lines: [FileLine],
  lock: Bool = false,
) -> Taken {
  code = partner else return Map()
  row_lock: sql.Fragment<RowLock> = if lock { "for share" } else { "" }

  // Locks are taken in the order that a batch's references are stored in, so as not to deadlock
  // with one.
  var wanted = references.well_formed_in(lines)
  if lock { wanted.sort() }

  // The `limit` makes Postgres look each reference up. Left to plan a join, it may pair every
  // reference with every row of a partner that its statistics say is small.
  found = tx.all<TakenReference>("""
    select taken.* from unnest({wanted}::text[]) wanted (reference)
    cross join lateral (
      select * from {access.taken_references(viewer)} candidate
      where candidate.partner = {code} and candidate.reference = wanted.reference
      limit 1 {row_lock}) taken
    """)

  Map.of(found, row => (copy row.reference, Holder { batch_id: row.batch_id, value: row.value }))
}

// A batch may have been voided since these lines were shown as skipped, and they'd then be lost.
pub fn check_still_imported(
  edit tx: Tx,
  operator: SignedIn<Text>,
  partner: Text?,
  skipped: [FileLine],
  exponents: Exponents,
) -> List<Skip> {
  claim if succeeds { review.stand_for(result, skipped) }
  claim if succeeds and not skipped.is_empty() {
    any taken_of(_, _, code, _, _) returned taken {
      code == partner and every line in skipped { review.is_imported(line, exponents, taken) }
    }
  }

  if skipped.is_empty() { return [] }

  // Without the lock, a void could be answered before this commit had been saved.
  taken = taken_of(edit tx, operator, partner, skipped, lock: true)
  skipped.map(line => {
    Skip.of(line, exponents, taken) else fail error.conflict(
      "a skipped line is no longer imported, so upload the file again",
      code: "skip_changed",
    )
  })
}

// `batch_id` is the batch that left the line out. The one that had it isn't stored.
data SkipRow is Row { batch_id: Int, line_number: Int, partner: Text, reference: Text }

fn record_skips(edit tx: Tx, partner: Str, batch_id: Int, skips: [Skip]) {
  rows = skips.map(skip => {
    SkipRow { batch_id, line_number: skip.line_number, partner, reference: skip.reference }
  })

  _ = tx.insert_all(access.skips_to_add(), rows)
}

// The table's key settles a race. Every commit takes its references in the same order, so that two
// which overlap can't deadlock.
fn take_references(edit tx: Tx, partner: Str, batch_id: Int, payments: [Payment]) {
  var rows = payments.filter_map(payment => TakenReference {
    partner,
    reference: try payment.reference,
    batch_id,
    value: Value { currency: payment.currency, minor_units: payment.minor_units },
  })

  rows.sort_by(row => row.reference[..])
  added =
    tx.insert_all(access.taken_references_to_change(), rows, "(partner, reference) do nothing")
  if added < payments.size {
    fail error.conflict("another batch has one of these references", code: "already_imported")
  }
}

// ## Voiding

// Returns the batches that aren't voided, and that skipped one of this batch's references. One
// that's being committed has locked those, so a void that didn't see it conflicts, and is run
// again.
fn batches_relying_on(edit tx: Tx, viewer: SignedIn<Text>, id: Int) -> List<Int> {
  // The `offset` does what the `limit` in `taken_of` does.
  tx.all<Int>("""
    select relying.batch_id from (
      select distinct skip.batch_id from {access.taken_references(viewer)} taken
      cross join lateral (
        select candidate.batch_id from {access.skipped_lines(viewer)} candidate
        where candidate.partner = taken.partner and candidate.reference = taken.reference offset 0) skip
      where taken.batch_id = {id}) relying
    where not exists (select 1 from {access.voids(viewer)} void where void.batch_id = relying.batch_id)
    order by relying.batch_id
    """)
}

// Records the void beside the batch, and frees the batch's references.
pub fn void(edit tx: Tx, admin: Staff<Text>, id: Int, reason: Str) {
  viewer = http.caller_of_staff(admin)
  _ = error.found(tx.one<Int>("select id from {access.imports(viewer)} where id = {id}"))
  skipped_by = batches_relying_on(edit tx, viewer, id)
  added = tx.execute_and_count("""
    insert into {access.voids_to_add(admin)} (batch_id, voided_by, reason, skipped_by)
    values ({id}, {admin.id}, {reason}, nullif({skipped_by}::bigint[], array[]::bigint[]))
    on conflict (batch_id) do nothing
    """)

  if added == 0 {
    fail error.conflict("that batch has already been voided", code: "already_voided")
  }

  tx.execute("delete from {access.taken_references_to_change()} where batch_id = {id}")
}
