// An administrator voids a batch that was wrong, so that the right one can be imported.
import json { Json }
import server/db { Tx }
import server/http { Staff }
import server/verbs { Verbs }
import ./audit { Summary }
import ./ledger

pub fn add_routes(edit router: http.Router<Text>) {
  router.change("POST /batches/:id/void", void_batch)
}

type Explanation = Text
  where it.char_count() <= 200 and not it.is_blank(),
    "must be 1 to 200 characters, and not all spaces"

data NewVoid is Json { reason: Explanation }

fn void_batch(admin: Staff<Text>, edit tx: Tx, id: Int, new: NewVoid) -> Summary {
  ledger.look_up_by_index(edit tx)
  ledger.void(edit tx, admin, id, new.reason)
  audit.summary_of(http.caller_of_staff(admin), edit tx, id)
}
