// An operator has to replace the password that an administrator chose for them.
import json
import keys
import tasks
import server/scenarios { TestClient, as_user, wait }
import ./helpers {
  add_operator, add_with_first_password, admin, batch_with_totals, breaks, column, commit,
  credentials, database_key, disable, id_of, import_batch, is_refused, is_signed_in, keep_locked,
  log_in, must_change, password_change, restart_after, restart_with_admin, run_sql, saved_rows,
  try_log_in, upload, uploads_kept, with_server,
}

with scenarios, Keys, keys.KeyChecks = database_key()

// ## Replacing it

fn listed_as_must_change() -> List<Text> {
  listed = admin().get("/operators")
  List.filled_by(
    listed.int_at("items.size"),
    at => listed.json_at("items.{at}.must_change_password"),
  )
}

test "an account says whether it still has its first password" {
  with_server(() => {
    ann = add_with_first_password("ann", "a first password")
    _ = add_with_first_password("bo", "a first password")
    expect try_log_in("root").json_at("must_change_password") == "false"
    expect listed_as_must_change() == ["false", "true", "true"]

    changed = ann.post("/password", password_change("a first password", "the password of ann"))
    expect changed.status() == 200 and changed.json_at("must_change_password") == "false"
    expect not must_change(try_log_in("ann"))
    expect listed_as_must_change() == ["false", "false", "true"]
  })
}

test "a first password isn't replaced by itself, or by a change that's refused" {
  (first, again) = each(
    ("a first password", "a first password"),
    ("caf\u{e9} au lait", "cafe\u{301} au lait"),
    ("cafe\u{301} au lait", "caf\u{e9} au lait"),
  )

  with_server(() => {
    ann = add_with_first_password("ann", first)
    saved_before = saved_rows()
    for (before, after, status) in [
      (first, again, 400),
      (again, first, 400),
      (first, "iloveyou", 400),
      ("a wrong guess", "a wrong guess", 403),
      ("a wrong guess", first, 403),
    ] {
      refused = ann.post("/password", password_change(before, after))
      expect is_refused(refused, status, "bad_password")
      expect saved_rows() == saved_before and is_signed_in(ann)
    }

    expect must_change(try_log_in("ann", again))
  })
}

test "any other password replaces the first, and a later change may keep it" {
  other = each(
    "A first password",
    "a first password ",
    "a first password\u{0}",
    "\u{ff41} first password",
  )
  with_server(() => {
    ann = add_with_first_password("ann", "a first password")
    changed = ann.post("/password", password_change("a first password", other))
    expect not must_change(changed)
    expect try_log_in("ann", "a first password").status() == 401
    kept = as_user("ann").with_login(changed).post("/password", password_change(other, other))
    expect kept.status() == 200 and not must_change(kept)
  })
}

test "a later change may go back to the first password" {
  with_server(() => {
    ann = add_operator("ann")
    changed = ann.post("/password", password_change("the password of ann", "a first password"))
    expect changed.status() == 200 and changed.json_at("must_change_password") == "false"
    expect upload(as_user("ann").with_login(changed), "USD,1").status() == 201
  })
}

// ## Importing with it

test "an operator uploads only once their first password has been replaced" {
  with_server(() => {
    ann = add_with_first_password("ann", "a first password")
    for path in ["/batches", "/currencies", "/sessions"] { expect ann.get(path).status() == 200 }
    for lines in ["USD,1234.5", "USD,1.000", ""] {
      expect is_refused(upload(ann, lines), 403, "first_password")
    }

    expect is_refused(ann.post("/uploads", "not a form"), 403, "first_password")
    expect commit(ann, 1).status() == 404
    restart_after(1s)
    expect is_refused(upload(ann, "USD,1234.5"), 403, "first_password")

    same = ann.post("/password", password_change("a first password", "a first password"))
    expect is_refused(same, 400, "bad_password")
    expect is_refused(upload(ann, "USD,1234.5"), 403, "first_password") and uploads_kept() == 0

    changed = ann.post("/password", password_change("a first password", "one that only ann knows"))
    expect changed.status() == 200 and not must_change(changed)
    expect upload(ann, "USD,1234.5").status() == 401
    herself = as_user("ann").with_login(changed)
    shown = upload(herself, "USD,1234.5")
    expect shown.status() == 201 and shown.text_at("lines.0.minor_units") == "123450"
    expect commit(herself, shown.int_at("id")).status() == 201
    expect listed_as_must_change() == ["false", "false"]
  })
}

test "whoever else knew the first password can't upload as it's being replaced" {
  with_server(() => {
    ann = add_with_first_password("ann", "a first password")
    other = as_user("ann").with_login(try_log_in("ann", "a first password"))
    change = password_change("a first password", "the password of ann")
    statuses = simulate(only: [], () => tasks.map_index(2, i => {
      if i == 0 { ann.post("/password", change).status() } else { upload(other, "USD,1").status() }
    }))

    expect statuses[0] == 200 and statuses[1] is 401 | 403
    expect uploads_kept() == 0 and not is_signed_in(other)
  })
}

test "whatever fails during a first change, only the new password lets an operator upload" {
  set_time_limit(5m)
  with_server(() => {
    ann = add_with_first_password("ann", "a first password")
    change = password_change("a first password", "the password of ann")
    changed = simulate(() => ann.post("/password", change))

    // A request whose client was cut off may still be running.
    wait(61s)
    by_first = try_log_in("ann", "a first password")
    if by_first.status() == 200 {
      expect changed.end is not :status(200)
      expect is_refused(upload(as_user("ann").with_login(by_first), "USD,1"), 403, "first_password")
    } else {
      expect upload(log_in("ann"), "USD,1").status() == 201
    }
  })
}

test "the database takes no batch from an operator who has their first password" {
  with_server(() => {
    run_sql("insert into first_password select id, now() from st_member")
    expect breaks(batch_with_totals(["JPY", "USD"], [7, 0]), "importer_has_own_password")
  })
}

// ## Disabling the administrator who chose it

fn listed_as_disabled(client: TestClient) -> List<Text> {
  json.parse(client.get("/operators").body)
    .at("items")
    .items()
    .filter(account => account.at("disabled").bool())
    .map(account => account.at("name").text())
}

test "disabling an administrator shuts out the first passwords that they chose, and no others" {
  with_server(() => {
    (ann, bob) = (add_operator("ann"), add_with_first_password("bob", "the password of bob"))
    restart_with_admin("mia")
    mia = log_in("mia")
    expect mia.post("/operators", credentials("cy")).status() == 201
    expect disable(mia, "root").status() == 204

    expect not is_signed_in(bob) and is_refused(try_log_in("bob"), 403, "shut_out")
    expect listed_as_disabled(mia) == ["root", "bob"]
    expect import_batch(ann, "USD,1") == 1
    changed = log_in("cy").post("/password", password_change("the password of cy", "only cy knows"))
    expect import_batch(as_user("cy").with_login(changed), "USD,1") == 2
  })
}

// The first three are administrators.
type Person = root | mia | ned | ann | bo | cy
type Boss = Int where 0 <= it <= 2
type Hire = Int where 3 <= it <= 5
type Staffing = add(Boss, Hire) | replace_password(Hire) | disable(Boss, Person)
type Staffings = List<Staffing> where it.size <= 12

// `known_to` is the administrator who chose the password, unless it's been replaced.
data ModelAccount {
  id: Text,
  desk: TestClient,
  known_to: Person? = none,
  is_disabled: Bool = false,
}

test "whoever is added or disabled, no enabled account has a password that a disabled one chose" (
  steps: Staffings,
) {
  set_time_limit(5m)
  with_server(() => {
    var people = Map<Person, ModelAccount>()
    for boss in Person.all[..3] {
      restart_with_admin(boss.name)
      people[boss] = ModelAccount { id: id_of(boss.name), desk: log_in(boss.name) }
    }

    first: List<Staffing> = [:add(0, 3), :add(1, 4)]
    for step in first + steps {
      match step {
        :add(by, hire) => {
          (boss, person) = (Person.all[by], Person.all[hire])
          if people[boss].is_disabled or people.has(person) { continue }
          id = people[boss].desk.post("/operators", credentials(person.name)).text_at("id")
          people[person] = ModelAccount { id, desk: log_in(person.name), known_to: boss }
        }
        :replace_password(hire) => {
          person = Person.all[hire]
          edit account = people.get(person) else continue
          if account.is_disabled or account.known_to is none { continue }
          change = password_change("the password of {person.name}", "nobody else knows this")
          account.desk = as_user(person.name).with_login(account.desk.post("/password", change))
          account.known_to = none
        }
        :disable(by, target) => {
          boss = Person.all[by]
          if people[boss].is_disabled or boss == target or not people.has(target) { continue }
          expect people[boss].desk.post("/operators/{people[target].id}/disable", "").status()
            == 204
          for person, edit account in people {
            if person == target or account.known_to == target { account.is_disabled = true }
          }
        }
      }

      for person, account in people {
        expect (person, is_signed_in(account.desk)) == (person, not account.is_disabled)
        if account.is_disabled and account.known_to is not none {
          expect is_refused(try_log_in(person.name), 403, "shut_out")
        }
      }
    }
  })
}

fn enabled_with_first_password() -> List<Text> {
  column("select name from st_member join first_password on operator_id = id where not disabled")
}

test "no first password outlives a disabling that races its being chosen or replaced" {
  set_time_limit(5m)
  with_server(() => {
    (root, bob) = (admin(), add_with_first_password("bob", "a first password"))
    restart_with_admin("mia")
    (mia, root_id) = (log_in("mia"), id_of("root"))
    change = password_change("a first password", "the password of bob")
    pause = each(0ms, 2ms, 5ms)
    statuses = simulate(only: [], () => tasks.map_index(3, i => match i {
      0 => root.post("/operators", credentials("eve")).status()
      1 => bob.post("/password", change).status()
      else => {
        wait(pause)
        status = mia.post("/operators/{root_id}/disable", "").status()
        expect enabled_with_first_password().is_empty()
        status
      }
    }))

    expect statuses[0] is 201 | 401 and statuses[1] is 200 | 401 and statuses[2] == 204
    expect enabled_with_first_password().is_empty()
    expect is_refused(try_log_in("eve"), 403, "shut_out") == (statuses[0] == 201)
    expect listed_as_disabled(mia).has("bob") == (statuses[1] == 401)
  })
}

test "whichever of adding an operator and disabling its administrator is held up, they're shut out" {
  with_server(() => {
    _ = add_with_first_password("bob", "a first password")
    restart_with_admin("mia")
    (root, mia, root_id) = (admin(), log_in("mia"), id_of("root"))
    (adding_at, disabling_at) = each((100ms, 200ms), (200ms, 100ms))
    (_, added, disabled) = tasks.all(
      () => keep_locked("select id from st_member for update", 300ms),
      () => {
        wait(adding_at)
        root.post("/operators", credentials("eve")).status()
      },
      () => {
        wait(disabling_at)
        mia.post("/operators/{root_id}/disable", "").status()
      },
    )

    expect disabled == 204
      and added is 201 | 401
      and is_refused(try_log_in("eve"), 403, "shut_out") == (added == 201)
    expect enabled_with_first_password().is_empty()
  })
}
