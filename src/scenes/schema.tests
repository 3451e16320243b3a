// Keeps schema.sql true, by running it beside what the migrations leave.
import keys
import sql
import server/db { Schema }
import server/scenarios
import server/test_db
import ../database
import ../main
import ./helpers { column, database_key }

with scenarios, Keys, keys.KeyChecks = database_key()

const described_tables: Sql = embed "../schema.sql"
const description: Str = embed "../schema.sql"

// The migrations' tables are moved to the Postgres schema `migrated`, and schema.sql's take their
// place in `public`. The library's stay where they are.
fn with_both_schemas(scene: fn()) {
  inserts: List<Sql> = [
    "create schema migrated",
    """
      do $$ declare name text; begin
        for name in select tablename from pg_tables where schemaname = 'public'
          and not starts_with(tablename, 'st_') and tablename <> 'acted_once'
        loop execute format('alter table %I set schema migrated', name); end loop;
      end $$
      """,
    described_tables,
  ]

  test_db.run(main.main, database.Migrations.steps, autostart: false, inserts: inserts, scene)
}

// Lists each column, constraint and index, apart from those of the library's tables.
fn parts_of(schema: Str) -> List<Text> {
  column("""
    select replace(concat_ws(' ', name, part), {schema} || '.', '') from (
      select table_schema, table_name,
        concat_ws(' ', ordinal_position, column_name, udt_name, is_nullable, column_default)
      from information_schema.columns
      union all
      select connamespace::regnamespace::text, relname, pg_get_constraintdef(pg_constraint.oid)
      from pg_constraint join pg_class on pg_class.oid = conrelid where contype <> 't'
      union all
      select schemaname, tablename, indexdef from pg_indexes) parts (schema, name, part)
    where schema = {schema} and not starts_with(name, 'st_') and name <> 'acted_once'
    order by 1
    """)
}

test "schema.sql has the tables that the migrations leave" {
  with_both_schemas(() => {
    migrated = parts_of("migrated")
    expect not migrated.is_empty() and parts_of("public") == migrated
  })
}

test "schema.sql names just the rules that are in force" {
  named =
    description.lines().filter_map(line => copy (try line.strip_prefix("-- Rule ")).cut(':').0)
  with_both_schemas(() => {
    expect named.sorted() == column("""
      select substr(proname, 9) from pg_proc where starts_with(proname, 'st_rule_') order by 1
      """)
  })
}
