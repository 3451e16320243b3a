// Lets an operator see where they're signed in, and end the sessions that they left at other desks.
import json { Json }
import server/db
import server/http { Request, SignedIn }
import server/members { SessionInfo }
import server/members_sql
import server/rules
import server/verbs { Verbs }
import ./access { accounts }

pub fn add_routes(edit router: http.Router<Text>) {
  router.read("GET /sessions", list_sessions)
  router.write("DELETE /sessions/others", end_other_sessions)
}

data SessionList is Json { items: List<SessionInfo> }

fn list_sessions(caller: SignedIn<Text>, request: Request) -> SessionList {
  SessionList { items: members_sql.list_sessions(request, rules.caller(caller), accounts) }
}

fn end_other_sessions(caller: SignedIn<Text>, request: Request) {
  others = list_sessions(caller, request).items.filter(session => not session.is_current)
  db.transaction(tx => {
    for session in others {
      members.end_session(edit tx, caller.id, session.id, accounts)
    }
  })
}
