// Compares the server with a plain model of uploads, skips, commits, voids and exponents. The model
// uses none of the server's code.
import keys
import server/scenarios { Reply, TestClient }
import ./helpers {
  add_operator, admin, commit, counts, database_key, ids_in, is_refused, lines_at_another_exponent,
  live_payments, outcomes, payments, record, restart_after, skipped_by, stored_units,
  taken_references, upload, void, with_partners,
}

with scenarios, Keys, keys.KeyChecks = database_key()

type Who = ann | bo
type Firm = acme | beta
type Invoice = x | y | z
type Places = Int where 0 <= it <= 2
type Pick = Int where 0 <= it <= 2

table Coin | code: Str {
  dollar   | "USD"
  yen      | "JPY"
}

// Its value is `digits` / 10^`places`.
table Amount | text: Str              | digits: Int               | places: Int {
  one        | "1"                    | 1                         | 0
  minus_one  | "-1"                   | -1                        | 0
  half       | "0.5"                  | 5                         | 1
  most       | "92233720368547758.07" | 9_223_372_036_854_775_807 | 2
}

// The invoice's name is the line's reference, if its file is for a firm.
data ModelLine { invoice: Invoice, coin: Coin, amount: Amount }

// A commit, a void or a resend picks one of the latest uploads. A resend has that one's first new
// line and another, and asks to skip, as an upload does if its Bool is true. A correction voids
// each batch that has the coin, and then records its exponent.
type Action =
  | upload(Who, Firm?, ModelLine, ModelLine?, Bool)
  | resend(Pick, ModelLine)
  | commit(Who, Pick)
  | void(Pick)
  | record(Coin, Places)
  | correct(Coin, Places)
  | restart

type Actions = List<Action> where it.size <= 16

data ModelUpload {
  id: Int,
  owner: Who,
  firm: Firm?,
  invoices: List<Invoice>,
  coins: List<Coin>,
  exponents: [Int; 2],
  units: List<Int>,
  first_new: ModelLine,
  skipped: List<ModelLine>,
  skipped_numbers: List<Int>,
}

data Model {
  exponents: [Int; 2] = [2, 0],
  uploads: List<ModelUpload> = [],
  committed: List<ModelUpload> = [],
  voided: Map<Int, List<Int>> = Map(),  // Each one's id, and the ids that its void has to name.
}

fn Model.live(self) -> List<ModelUpload> { @committed.filter(batch => not @voided.has(batch.id)) }

// The newest comes first.
fn Model.batches_with(self, firm: Firm, invoice: Invoice) -> List<Int> {
  @committed
    .filter(batch => batch.firm == firm and batch.invoices.has(invoice))
    .map(batch => batch.id)
    .reversed()
}

fn Model.holder_of(self, firm: Firm, invoice: Invoice) -> Int? {
  @batches_with(firm, invoice).filter(id => not @voided.has(id)).first()
}

fn Model.objection_to(self, firm: Firm, invoices: [Invoice], at: Int) -> Text? {
  if invoices[..at].find(invoices[at]) is some(first) {
    return "repeated_reference on line {first + 2}"
  }

  "already_imported in batch {try @holder_of(firm, invoices[at])}"
}

// Returns none if the batch has to be refused.
fn Model.convert(self, lines: [ModelLine]) -> List<Int>? {
  var totals = [0, 0], converted = List<Int>()
  for line in lines {
    coin = Int(line.coin)
    if line.amount.places > @exponents[coin] { return none }
    units = try line.amount.digits.checked_mul(Int(10).pow(@exponents[coin] - line.amount.places))
    totals[coin] = try totals[coin].checked_add(units)
    converted.push(units)
  }

  converted
}

// A batch that isn't voided has this invoice from this firm, in the same coin and at the same
// value.
fn Model.has_imported(self, firm: Firm, line: ModelLine) -> Bool {
  @committed.any(batch => {
    at = batch.invoices.find(line.invoice) else return false
    batch.firm == firm
      and not @voided.has(batch.id)
      and batch.coins[at] == line.coin
      and @convert([line]) is some(units)
      and units[0] == batch.units[at]
  })
}

fn units_in(reply: Reply) -> List<Int> {
  List.filled_by(reply.int_at("lines.size"), at => at).map(at => {
    reply.text_at("lines.{at}.minor_units").to_int() else panic("minor units are a number")
  })
}

fn Model.upload(
  edit self,
  client: TestClient,
  owner: Who,
  firm: Firm?,
  lines: [ModelLine],
  may_skip: Bool = false,
) {
  invoices = lines.map(line => line.invoice)
  texts = lines.map(line => {
    "{if firm is none { "" } else { "{line.invoice.name}," }}{line.coin.code},{line.amount.text}"
  })

  code = firm.map(partner => partner.name.upper_ascii())
  reply = upload(client, texts.join("\n"), code, skip: may_skip)
  if may_skip and firm is none {
    expect is_refused(reply, 400, "bad_skip")
    return
  }

  var new = List<ModelLine>(), skipped = List<ModelLine>(), skipped_numbers = List<Int>()
  var is_objected_to = false
  for at, outcome in outcomes(reply) {
    line = lines[at]
    if firm is some(partner) and @objection_to(partner, invoices, at) is some(objection) {
      if may_skip and objection.starts_with("already") and @has_imported(partner, line) {
        expect outcome == objection.replace("already_imported", "skipped")
        skipped.push(line)
        skipped_numbers.push(at + 2)
      } else {
        expect outcome == objection
        is_objected_to = true
      }
    } else {
      expect not ["repeated", "already", "skipped"].any(word => outcome.starts_with(word))
      new.push(line)
    }
  }

  if is_objected_to {
    expect is_refused(reply, 422, "not_clean")
    return
  }

  units = @convert(new) else {
    expect is_refused(reply, 422, "not_clean")
    return
  }

  if new.is_empty() {
    expect is_refused(reply, 422, "nothing_new")
    return
  }

  expect reply.status() == 201 and reply.int_at("lines.size") == lines.size
  expect outcomes(reply).filter(outcome => not outcome.starts_with("skipped"))
    == units.map(value => "{value}")
  @uploads.push(ModelUpload {
    id: reply.int_at("id"),
    owner,
    firm,
    invoices: new.map(line => line.invoice),
    coins: new.map(line => line.coin),
    exponents: @exponents,
    units,
    first_new: new[0],
    skipped,
    skipped_numbers,
  })
}

fn Model.commit(edit self, client: TestClient, who: Who, pick: Pick) {
  if @uploads.is_empty() { return }
  picked = @uploads[@uploads.size - 1 - pick % @uploads.size]
  reply = commit(client, picked.id)
  if who != picked.owner {
    expect reply.status() == 404
  } else if @committed.has(picked) {
    expect is_refused(reply, 409, "already_committed")
  } else if picked.coins.any(coin => picked.exponents[Int(coin)] != @exponents[Int(coin)]) {
    expect is_refused(reply, 409, "exponent_changed")
  } else if picked.firm is some(firm)
      and picked.skipped.any(line => not @has_imported(firm, line)) {
    expect is_refused(reply, 409, "skip_changed")
  } else if picked.firm is some(firm)
      and picked.invoices.any(invoice => @holder_of(firm, invoice) is not none) {
    expect is_refused(reply, 409, "already_imported")
  } else {
    expect reply.status() == 201
    @committed.push(picked)
  }
}

fn Model.void(edit self, root: TestClient, picked: ModelUpload) {
  reply = void(root, picked.id)
  if not @committed.has(picked) {
    expect reply.status() == 404
  } else if @voided.has(picked.id) {
    expect is_refused(reply, 409, "already_voided")
  } else {
    relying = @live().filter(batch => {
      batch.firm == picked.firm and batch.skipped.any(line => picked.invoices.has(line.invoice))
    })

    named = relying.map(batch => batch.id).sorted()
    expect skipped_by(reply) == named
    @voided[picked.id] = named
  }
}

fn Model.record(edit self, root: TestClient, coin: Coin, exponent: Places) {
  reply = record(root, coin.code, exponent)
  if exponent != @exponents[Int(coin)] and @live().any(batch => batch.coins.has(coin)) {
    expect is_refused(reply, 409, "exponent_in_use")
  } else {
    expect reply.status() == 200
    @exponents[Int(coin)] = exponent
  }
}

test "the server agrees with a plain model" (actions: Actions, begins_with_a_skip: Bool) {
  set_time_limit(5m)
  with_partners(() => {
    (root, clients) = (admin(), [add_operator("ann"), add_operator("bo")])
    var model = Model {}

    // There are uploads to commit from the start, which net to zero. Two have the same references.
    firms: [Firm?; 3] = [:acme, :acme, none]
    for firm in firms {
      model.upload(clients[0], :ann, firm, [
        ModelLine { invoice: :x, coin: :dollar, amount: :one },
        ModelLine { invoice: :y, coin: :dollar, amount: :minus_one },
      ])
    }

    // The other firm has an upload that skips a line, and the batch that it relies on.
    paid = ModelLine { invoice: :x, coin: :dollar, amount: :half }
    if begins_with_a_skip {
      model.upload(clients[0], :ann, :beta, [paid])
      model.commit(clients[0], :ann, 0)
      model.upload(
        clients[0],
        :ann,
        :beta,
        [paid, ModelLine { ..paid, invoice: :y }],
        may_skip: true,
      )
    }

    for action in actions {
      match action {
        :upload(who, firm, first, second, may_skip) => {
          lines: List<ModelLine> = if second is some(line) { [first, line] } else { [first] }
          model.upload(clients[Int(who)], who, firm, lines, may_skip)
        }
        :resend(pick, line) => {
          picked = copy model.uploads[model.uploads.size - 1 - pick]
          model.upload(clients[0], :ann, picked.firm, [picked.first_new, line], may_skip: true)
        }
        :commit(who, pick) => model.commit(clients[Int(who)], who, pick)
        :void(pick) => model.void(root, model.uploads[model.uploads.size - 1 - pick])
        :record(coin, exponent) => model.record(root, coin, exponent)
        :correct(coin, exponent) => {
          for batch in model.live() {
            if batch.coins.has(coin) { model.void(root, batch) }
          }

          model.record(root, coin, exponent)
        }
        :restart => restart_after(1s)
      }

      expect lines_at_another_exponent().is_empty()
    }

    expect root.get("/batches").int_at("items.size") == model.committed.size
    expect stored_units().size == model.committed.sum(batch => batch.units.size)
    for batch in model.committed {
      stored = root.get("/batches/{batch.id}")
      expect stored.text_at("operator") == batch.owner.name and units_in(stored) == batch.units
      for at, coin in batch.coins {
        fraction = stored.text_at("lines.{at}.amount").cut('.').1 else ""
        expect fraction.size == batch.exponents[Int(coin)]
      }

      expect stored.body.contains(`"voided"`) == model.voided.has(batch.id)
      if model.voided.get(batch.id) is some(named) { expect skipped_by(stored) == named }
      expect stored.body.contains(`"skipped"`) != batch.skipped.is_empty()
      for at, line in batch.skipped {
        expect stored.int_at("skipped.size") == batch.skipped.size
        expect stored.int_at("skipped.{at}.line") == batch.skipped_numbers[at]
        expect stored.text_at("skipped.{at}.reference") == line.invoice.name
      }

      expect counts(stored)
        == (
          batch.units.size,
          if batch.skipped.is_empty() { none } else { some(batch.skipped.size) },
        )
    }

    for firm in Firm.all {
      for invoice in Invoice.all {
        traced = payments(root, firm.name.upper_ascii(), invoice.name)
        expect ids_in(traced, "batch_id") == model.batches_with(firm, invoice)
      }
    }

    expect taken_references() == live_payments()
  })
}
