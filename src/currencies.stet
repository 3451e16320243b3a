// The currencies that batches may use, each with its exponent.
import json { Json }
import sql { Row }
import server/db
import server/http { SignedIn }
import server/verbs { Verbs }
import ./access

pub fn add_routes(edit router: http.Router<Text>) {
  router.read("GET /currencies", list_currencies)
}

pub data Currency { code: Text, exponent: Int }
pub Currency is Json, Row

data CurrencyList is Json { items: List<Currency> }

fn list_currencies(_: SignedIn<Text>) -> CurrencyList {
  CurrencyList { items: db.all<Currency>("select * from {access.currencies()} order by code") }
}
