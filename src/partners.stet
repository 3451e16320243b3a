// The partners whose files give each payment a reference.
import error
import json { Json }
import sql { Row }
import server/db { Tx }
import server/http { SignedIn, Staff }
import server/verbs { Verbs }
import ./access
import ./codes

pub fn add_routes(edit router: http.Router<Text>) {
  router.read("GET /partners", list_partners)
  router.change("PUT /partners/:code", record_partner)
}

pub data Partner { code: Text }
pub Partner is Json, Row

data PartnerList is Json { items: List<Partner> }

fn list_partners(_: SignedIn<Text>) -> PartnerList {
  PartnerList { items: db.all<Partner>("select * from {access.partners()} order by code") }
}

fn record_partner(admin: Staff<Text>, edit tx: Tx, code: Str) -> Partner {
  codes.check_valid(code)
  tx.execute("""
    insert into {access.partners_to_change(admin)} (code) values ({code}) on conflict do nothing
    """)

  Partner { code }
}

// A text that isn't a code may have a NUL, which the database would refuse to look up.
pub fn is_recorded(edit tx: Tx, code: Str) -> Bool {
  codes.is_valid(code)
    and tx.one<Text>("select code from {access.partners()} where code = {code}") is not none
}

pub fn check_recorded(edit tx: Tx, code: Str) {
  if not is_recorded(edit tx, code) { fail error.not_found() }
}
