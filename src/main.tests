// These tests run the real server beside an empty database, on a simulated network and clock.
import keys { FakeKeys }
import sql
import server/db { Schema }
import server/scenarios { anonymous }
import server/test_db

with scenarios

// The test database accepts any client, so its password is empty.
with Keys, KeyChecks = FakeKeys.with_keys([("DATABASE_URL", "".bytes)])

test "currencies are listed by code" {
  inserts: List<Sql> = ["insert into currency values ('USD', 2), ('JPY', 0)"]
  test_db.run(main, database.Migrations.steps, inserts: inserts, () => {
    expect anonymous().get("/currencies").json_at("items")
      == `[{"code":"JPY","exponent":0},{"code":"USD","exponent":2}]`
  })
}
