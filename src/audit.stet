// Shows the whole team who imported what, and when.
import error
import format
import json { Json }
import sql { Row }
import server/db { Tx }
import server/http { SignedIn }
import server/owned
import server/verbs { Verbs }
import ./access
import ./partners
import ./references
import ./review { Payment, Total }
import ./views { Converted, CurrencyTotal, Line }

pub fn add_routes(edit router: http.Router<Text>) {
  router.query("GET /batches", list_batches)
  router.query("GET /batches/:id", show_batch)
  router.query("GET /partners/:code/payments", trace_payment)
}

pub data Import {
  id: Int,
  operator_id: Text,
  partner: Text? = none,
  file_name: Text,
  file_sha256: Text,
  line_count: Int,
  skipped_count: Int? = none,
  committed_at: Moment,
}

pub data ImportedTotal { batch_id: Int, currency: Text, total: Total }
pub data ImportedLine { batch_id: Int, position: Int, payment: Payment }
pub Import is Row, Json
pub ImportedTotal is Row
pub ImportedLine is Row

// `by` is the administrator's name. `skipped_by` has the batches that were live at that moment, and
// had skipped one of this batch's references.
pub data Voided { by: Text, at: Moment, reason: Text, skipped_by: List<Int>? }
pub Voided is Json

// The last four are none unless the batch has been voided.
data NamedImport is Row {
  imported: Import,
  operator: Text,
  voider: Text?,
  voided_at: Moment?,
  reason: Text?,
  skipped_by: List<Int>?,
}

fn NamedImport.voided(self) -> Voided? {
  Voided { by: try @voider, at: try @voided_at, reason: try @reason, skipped_by: @skipped_by }
}

fn named_imports(viewer: SignedIn<Text>) -> sql.Rows<NamedImport> {
  """
    select batch.*, member.name as operator, voider.name as voider, void.voided_at, void.reason,
      void.skipped_by
    from {access.imports(viewer)} batch
    join {access.operator_names(viewer)} member on member.id = batch.operator_id
    left join {access.voids(viewer)} void on void.batch_id = batch.id
    left join {access.operator_names(viewer)} voider on voider.id = void.voided_by
    """
}

pub data Summary {
  imported: format.Flat<Import>,
  operator: Text,
  totals: List<CurrencyTotal>,
  voided: Voided?,
}

pub Summary is Json

fn summarize(viewer: SignedIn<Text>, edit tx: Tx, batches: [NamedImport]) -> List<Summary> {
  ids = batches.map(batch => batch.imported.id)
  rows = tx.all<ImportedTotal>(
    "select * from {access.imported_totals(viewer)} where batch_id = any({ids})"
  )
  batches.map(batch => {
    own = rows.filter(row => row.batch_id == batch.imported.id)
    totals = views.totals_of(Map.of(own, row => (copy row.currency, row.total)))
    Summary {
      imported: format.Flat(batch.imported),
      operator: batch.operator,
      totals,
      voided: batch.voided(),
    }
  })
}

data Summaries is Json { items: List<Summary>, next: Text? }

// An empty `partner` names nobody, so it doesn't list every partner's batches.
data Filter { partner: Text? }
Filter is http.Query { null_is_none = false }

// The newest batch comes first.
fn list_batches(
  viewer: SignedIn<Text>,
  edit tx: Tx,
  filter: Filter,
  paging: owned.Wanted<100>,
) -> Summaries {
  var batches = named_imports(viewer)
  if filter.partner is some(code) {
    partners.check_recorded(edit tx, code)
    batches = batches.where("partner = {code}")
  }

  page = tx.page<NamedImport>(batches, "committed_at desc, id desc", paging.page())
  Summaries { items: summarize(viewer, edit tx, page.items), next: page.next }
}

pub fn summary_of(viewer: SignedIn<Text>, edit tx: Tx, id: Int) -> Summary {
  batch =
    error.found(tx.one<NamedImport>("select * from {named_imports(viewer)} batch where id = {id}"))
  summarize(viewer, edit tx, [batch])[0]
}

data SkippedLine is Row, Json { line: Int, reference: Text }

data Detail is Json {
  summary: format.Flat<Summary>,
  lines: List<Line>,
  skipped: List<SkippedLine>?,
}

fn show_batch(viewer: SignedIn<Text>, edit tx: Tx, id: Int) -> Detail {
  summary = summary_of(viewer, edit tx, id)
  rows = tx.all<ImportedLine>("""
    select * from {access.imported_lines(viewer)} where batch_id = {id} order by position
    """)

  skipped = tx.all<SkippedLine>("""
    select line_number as line, reference from {access.skipped_lines(viewer)}
    where batch_id = {id} order by line_number
    """)

  Detail {
    summary: format.Flat(summary),
    lines: rows.map(row => Line.of(row.payment)),
    skipped: if skipped.is_empty() { none } else { skipped },
  }
}

// ## Tracing

type Sought = Text where not it.is_empty()
data Trace is http.Query { reference: Sought }

data TracedRow is Row { batch: NamedImport, payment: Payment }

data Traced {
  line: format.Flat<Converted>,
  batch_id: Int,
  operator: Text,
  committed_at: Moment,
  voided: Voided?,
}

// This begins as a converted `Line` does. It can't hold one, since the other kinds have a
// `batch_id` too.
type TracedLine = converted(Traced)
TracedLine is Json { tag = :member("status") }

data TracedList is Json { items: List<TracedLine> }

// Lists every imported line that has the reference, voided or not. The newest batch comes first.
fn trace_payment(viewer: SignedIn<Text>, edit tx: Tx, code: Str, trace: Trace) -> TracedList {
  partners.check_recorded(edit tx, code)
  if not references.is_well_formed(trace.reference) { return TracedList { items: [] } }

  rows = tx.all<TracedRow>("""
    select * from {named_imports(viewer)} batch
    join {access.imported_lines(viewer)} line on line.batch_id = batch.id
    where batch.partner = {code} and line.reference = {trace.reference}
    order by batch.committed_at desc, batch.id desc
    """)

  TracedList {
    items: rows.map(row => TracedLine.converted(Traced {
      line: format.Flat(Converted.of(row.payment)),
      batch_id: row.batch.imported.id,
      operator: row.batch.operator,
      committed_at: row.batch.imported.committed_at,
      voided: row.batch.voided(),
    })),
  }
}
