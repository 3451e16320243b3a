// The currencies that batches may use, each with its exponent.
import error
import json { Json }
import sql { Row }
import server/db { Tx }
import server/http { SignedIn, Staff }
import server/verbs { Verbs }
import ./access
import ./amount { Exponent }
import ./review { Exponents }

pub fn add_routes(edit router: http.Router<Text>) {
  router.read("GET /currencies", list_currencies)
  router.change("PUT /currencies/:code", record_exponent)
}

// This is wider than ISO 4217, to leave room for codes such as USDC.
pub type Code = Text where 1 <= it.size <= 12 and it.bytes.all(c => c is 'A'..='Z' | '0'..='9')

pub data Currency { code: Text, exponent: Exponent }
pub Currency is Json, Row

pub fn exponents(edit tx: Tx) -> Exponents {
  all = tx.all<Currency>("select * from {access.currencies()}")
  Map.of(all, currency => (copy currency.code, currency.exponent))
}

data CurrencyList is Json { items: List<Currency> }

fn list_currencies(_: SignedIn<Text>) -> CurrencyList {
  CurrencyList { items: db.all<Currency>("select * from {access.currencies()} order by code") }
}

data NewExponent is Json { exponent: Exponent }

fn record_exponent(admin: Staff<Text>, edit tx: Tx, code: Str, new: NewExponent) -> Currency {
  error.check(Code.of(code) is not none, "a code has 1 to 12 capital letters or digits")

  // A foreign key would refuse this too, but couldn't say why.
  conflicting = tx.one<Int>("""
    select batch_id from {access.totals_for_admin(admin)}
    where currency = {code} and exponent <> {new.exponent} limit 1
    """)

  if conflicting is not none {
    fail error.conflict("a committed batch uses this currency's exponent", code: "exponent_in_use")
  }

  tx.execute("""
    insert into {access.currencies_to_change(admin)} (code, exponent) values ({code}, {new.exponent})
    on conflict (code) do update set exponent = excluded.exponent
    """)

  Currency { code, exponent: new.exponent }
}
