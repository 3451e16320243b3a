// Signing in, and the accounts that administrators add and disable.
import json
import keys
import tasks
import server/scenarios { anonymous, as_user }
import ./helpers {
  add_operator, admin, breaks, credentials, database_key, disable, id_of, import_batch, is_refused,
  is_signed_in, log_in, restart_with_admin, try_log_in, with_server,
}

with scenarios, Keys, keys.KeyChecks = database_key()

test "an operator signs in with their password, and signs out" {
  with_server(() => {
    ann = add_operator("ann")
    expect is_signed_in(ann) and not is_signed_in(anonymous())
    expect try_log_in("ann", "a wrong guess").status() == 401
    expect ann.post("/logout", "").status() == 204
    expect not is_signed_in(ann)
  })
}

test "only an administrator adds, lists and disables operators" {
  with_server(() => {
    (root, ann) = (admin(), add_operator("ann"))
    listed = root.get("/operators")
    expect listed.text_at("items.0.role") == "administrator"
    expect listed.text_at("items.1.role") == "operator"
    disable = "/operators/{listed.text_at("items.1.id")}/disable"

    expect anonymous().post("/operators", credentials("bo")).status() == 401
    expect ann.post("/operators", credentials("bo")).status() == 403
    expect ann.get("/operators").status() == 403 and ann.post(disable, "").status() == 403
    expect root.post("/operators", credentials("ann")).status() == 409

    expect root.post(disable, "").status() == 204
    expect not is_signed_in(ann)
    expect try_log_in("ann").status() == 403
  })
}

test "a new operator needs a plain name, and a password that isn't easy to guess" {
  with_server(() => {
    root = admin()
    for password in ["7 chars", "iloveyou", "Åsa Lindqvist", "åSA lINDQVIST"] {
      body = json.object().text("name", "Åsa Lindqvist").text("password", password).finish()
      refused = root.post("/operators", body)
      expect is_refused(refused, 400, "bad_password")
    }

    for name in ["", "ann ", "a\u{200b}nn"] {
      expect is_refused(root.post("/operators", credentials(name)), 400, "bad_name")
    }

    expect root.get("/operators").int_at("items.size") == 1
    expect root.post("/operators", "name=ann&password=the+password+of+ann", :form).status() == 201
    expect is_signed_in(log_in("ann"))
  })
}

test "a new password shuts out whoever knew the old one" {
  with_server(() => {
    (ann, other_desk) = (add_operator("ann"), log_in("ann"))
    change = `{"old_password":"the password of ann","new_password":"only ann knows this"}`
    expect is_signed_in(as_user("ann").with_login(ann.post("/password", change)))
    expect not is_signed_in(other_desk)
    expect try_log_in("ann").status() == 401
  })
}

// ## Administrators

test "an administrator shuts out another for good, but not themselves" {
  with_server(() => {
    root = admin()
    id = import_batch(root, "USD,1234.5")
    restart_with_admin("mia")
    mia = log_in("mia")
    refused = disable(mia, "mia")
    expect is_refused(refused, 403, "outranked")
    for unknown in ["nobody", id_of("mia").upper_ascii(), "{id_of("mia")}%20"] {
      expect mia.post("/operators/{unknown}/disable", "").status() == 404
    }

    expect disable(add_operator("ann"), "root").status() == 403 and is_signed_in(root)

    expect disable(mia, "root").status() == 204
    expect not is_signed_in(root) and is_refused(try_log_in("root"), 403, "shut_out")
    restart_with_admin(each("root", "ROOT"))
    expect not is_signed_in(root) and is_refused(try_log_in("root"), 403, "shut_out")
    expect mia.get("/operators").int_at("items.size") == 3
    expect mia.get("/batches").text_at("items.0.operator") == "root"
    expect mia.get("/batches/{id}").text_at("operator") == "root"
  })
}

test "when administrators each disable the next at once, one is always left" {
  set_time_limit(5m)
  names = ["root", "mia", "ned"][..each(2, 3)]
  with_server(() => {
    for name in names[1..] { restart_with_admin(name) }
    (desks, ids) = (names.map(name => log_in(name)), names.map(name => id_of(name)))
    statuses = simulate(only: [], () => tasks.map_index(names.size, at => {
      desks[at].post("/operators/{ids[(at + 1) % names.size]}/disable", "").status()
    }))

    expect statuses.has(204) and statuses.has(401)
    for at, status in statuses {
      next = names[(at + 1) % names.size]
      if status == 204 {
        expect is_refused(try_log_in(next), 403, "shut_out")
      } else {
        expect status == 401 and log_in(next).get("/operators").status() == 200
      }
    }
  })
}

test "the database refuses to lose its last administrator" {
  with_server(() => {
    _ = add_operator("ann")
    restart_with_admin("mia")
    expect breaks("update st_member set disabled = true where role > 0", "an_administrator_is_left")
    expect disable(admin(), "mia").status() == 204
    expect breaks("update st_member set role = 0 where name = 'root'", "an_administrator_is_left")
    expect is_signed_in(admin())
  })
}
