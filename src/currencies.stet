// The currencies that batches may use, each with its exponent.
import error
import json { Json }
import sql { Row }
import server/db { Tx }
import server/http { SignedIn, Staff }
import server/verbs { Verbs }
import ./access
import ./amount { Exponent }
import ./codes
import ./review { Exponents }

pub fn add_routes(edit router: http.Router<Text>) {
  router.read("GET /currencies", list_currencies)
  router.change("PUT /currencies/:code", record_exponent)
}

pub data Currency { code: Text, exponent: Exponent }
pub Currency is Json, Row

pub fn exponents(edit tx: Tx) -> Exponents {
  all = tx.all<Currency>("select * from {access.currencies()}")
  Map.of(all, currency => (copy currency.code, currency.exponent))
}

data CurrencyList is Json { items: List<Currency> }

fn list_currencies(_: SignedIn<Text>) -> CurrencyList {
  CurrencyList { items: db.all<Currency>("select * from {access.currencies()} order by code") }
}

data NewExponent is Json { exponent: Exponent }

fn record_exponent(admin: Staff<Text>, edit tx: Tx, code: Str, new: NewExponent) -> Currency {
  codes.check_valid(code)

  // The database would refuse this too, but couldn't say why.
  voids = access.voids(http.caller_of_staff(admin))
  conflicting = tx.one<Int>("""
    select total.batch_id from {access.totals_for_admin(admin)} total
    where total.currency = {code} and total.exponent <> {new.exponent}
      and not exists (select 1 from {voids} void where void.batch_id = total.batch_id)
    limit 1
    """)

  if conflicting is not none {
    fail error.conflict(
      "a batch that isn't voided uses this currency's exponent",
      code: "exponent_in_use",
    )
  }

  tx.execute("""
    insert into {access.currencies_to_change(admin)} (code, exponent) values ({code}, {new.exponent})
    on conflict (code) do update set exponent = excluded.exponent
    """)

  Currency { code, exponent: new.exponent }
}
