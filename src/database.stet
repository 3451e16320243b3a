// The migrations, oldest first. schema.sql has the tables and rules that they add up to, so read
// that for what holds today.
import server/db
import server/db_group
import server/db_rules
import server/idempotency_sql
import server/jobs_sql
import server/members_sql
import server/session_sql

pub type Migrations {}

// At startup the server runs any of these that it hasn't run before. To change a table, add a
// version at the end of this file, and bring schema.sql up to date. Never edit a step that has run.
pub Migrations is db.Schema { steps = up_to_correcting_exponents }

// ## The versions
// Each has all the steps of the one before it, so a test can start from any of them.

pub const first_version: List<db.Step> = [
  // Another app has another id, so neither starts on the other's database.
  db.app_id("bd619fdf1b9fb28b"),
  db.step(
    "create_currency",
    """
      create table currency (
        code text primary key,
        exponent integer not null check (exponent between 0 and 18),
        unique (code, exponent))
      """,
  ),
  members_sql.create_table,
  session_sql.create_table,
  idempotency_sql.create_table,
  db.step(
    "create_upload",
    """
      create table upload (
        id bigserial primary key,
        operator_id text not null references st_member,
        file_name text not null,
        content text not null,
        shown jsonb not null,
        uploaded_at timestamptz not null default now())
      """,
  ),
  db_group.create_table,

  // The foreign keys that include `exponent` are dropped in `up_to_correcting_exponents`.
  db.step(
    "create_batch",
    """
      create table batch (
        id bigint primary key,
        operator_id text not null references st_member,
        file_name text not null,
        file_sha256 text not null,
        line_count integer not null check (line_count > 0),
        committed_at timestamptz not null default now());
      create table batch_total (
        batch_id bigint not null references batch,
        currency text not null,
        exponent integer not null,
        minor_units bigint not null,
        primary key (batch_id, currency),
        foreign key (currency, exponent) references currency (code, exponent));
      create index batch_total_by_currency on batch_total (currency, exponent);
      create table batch_line (
        batch_id bigint not null references batch,
        position integer not null,
        line_number integer not null,
        currency text not null,
        written text not null,
        exponent integer not null,
        minor_units bigint not null,
        primary key (batch_id, position),
        foreign key (currency, exponent) references currency (code, exponent))
      """,
  ),
  db.step("index_batch_by_time", "create index batch_by_time on batch (committed_at, id)"),

  db_rules.on_update("batch_is_final", "batch", "false"),
  db_rules.on_delete("batch_is_kept", "batch", "false"),
  db_rules.on_update("total_is_final", "batch_total", "false"),
  db_rules.on_delete("total_is_kept", "batch_total", "false"),
  db_rules.on_update("line_is_final", "batch_line", "false"),
  db_rules.on_delete("line_is_kept", "batch_line", "false"),

  // This is replaced in `up_to_checking_totals`.
  db_rules.always(
    "batch_has_its_lines",
    "batch",
    "line_count = (select count(*) from batch_line where batch_id = batch.id)",
  ),
  jobs_sql.create_calls_table,
]

pub const up_to_checking_totals: List<db.Step> = first_version + [
  // This replaced the rule that only counted, and is replaced in `up_to_partners`.
  db_rules.always(
    "batch_adds_up",
    "batch",
    """
      (select sum(lines.count) = batch.line_count
          and bool_and(lines.minor_units is not distinct from total.minor_units)
        from (
          select currency, exponent, count(*) as count, sum(minor_units) as minor_units
          from batch_line where batch_id = batch.id group by currency, exponent) lines
        full join (
          select currency, exponent, minor_units from batch_total where batch_id = batch.id) total
        on total.currency = lines.currency and total.exponent = lines.exponent)
      """,
  ),
  db_rules.drop("batch_has_its_lines"),
]

pub const up_to_first_passwords: List<db.Step> = up_to_checking_totals + [
  // Role 0 is an operator's.
  db_rules.on_update(
    "an_administrator_is_left",
    "st_member",
    "old.role = 0 or exists (select 1 from st_member where role > 0 and not disabled)",
  ),

  db.step(
    "create_first_password",
    """
      create table first_password (
        operator_id text primary key references st_member,
        set_at timestamptz not null)
      """,
  ),
  db_rules.on_insert(
    "importer_has_own_password",
    "batch",
    "not exists (select 1 from first_password where operator_id = new.operator_id)",
  ),
]

pub const up_to_partners: List<db.Step> = up_to_first_passwords + [
  db.step("create_partner", "create table partner (code text primary key)"),

  db.step("add_upload_partner", "alter table upload add column partner text references partner"),
  db.step("add_batch_partner", "alter table batch add column partner text references partner"),
  db.step("add_line_reference", "alter table batch_line add column reference text"),

  db.step(
    "create_taken_reference",
    """
      create table taken_reference (
        partner text not null,
        reference text not null,
        batch_id bigint not null references batch,
        primary key (partner, reference));
      create index taken_reference_by_batch on taken_reference (batch_id)
      """,
  ),

  db.step(
    "create_batch_void",
    """
      create table batch_void (
        batch_id bigint primary key references batch,
        voided_by text not null references st_member,
        voided_at timestamptz not null default now(),
        reason text not null)
      """,
  ),
  db_rules.on_update("void_is_final", "batch_void", "false"),
  db_rules.on_delete("void_is_kept", "batch_void", "false"),

  // This added the references to `batch_adds_up`, and is replaced in `up_to_correcting_exponents`.
  db_rules.always(
    "batch_adds_up_and_holds_its_references",
    "batch",
    """
      (with line as (
          select reference, currency, exponent, minor_units from batch_line where batch_id = batch.id)
        select sum(lines.count) = batch.line_count
          and bool_and(lines.minor_units is not distinct from total.minor_units)
          and (exists (select 1 from batch_void where batch_id = batch.id)
            or not exists (
              select batch.partner, line.reference from line
              where batch.partner is not null or line.reference is not null
              except all
              select partner, reference from taken_reference where batch_id = batch.id))
        from (
          select line.currency, line.exponent, count(*) as count, sum(line.minor_units) as minor_units
          from line group by line.currency, line.exponent) lines
        full join (
          select currency, exponent, minor_units from batch_total where batch_id = batch.id) total
        on total.currency = lines.currency and total.exponent = lines.exponent)
      """,
  ),
  db_rules.drop("batch_adds_up"),

  // This index is replaced in `up_to_skipping`.
  db.step(
    "index_line_by_reference",
    """
      create index concurrently if not exists batch_line_by_reference on batch_line (reference)
      where reference is not null
      """,
  ),
  db.step(
    "index_batch_by_partner",
    "create index concurrently if not exists batch_by_partner on batch (partner, committed_at, id)",
  ),
]

pub const up_to_skipping: List<db.Step> = up_to_partners + [
  db.step("add_batch_skipped_count", "alter table batch add column skipped_count integer"),

  db.step(
    "index_line_by_reference_and_batch",
    """
      create index concurrently if not exists batch_line_by_reference_and_batch
      on batch_line (reference, batch_id) where reference is not null
      """,
  ),
  db.step("drop_line_by_reference", "drop index concurrently if exists batch_line_by_reference"),
]

const up_to_correcting_exponents: List<db.Step> = up_to_skipping + [
  // Only a batch that isn't voided fixes an exponent, so this replaces the keys that included it.
  db_rules.always(
    "live_total_has_recorded_exponent",
    "batch_total",
    """
      exists (select 1 from batch_void where batch_id = batch_total.batch_id)
        or exponent = (select exponent from currency where code = batch_total.currency)
      """,
  ),
  db.step(
    "drop_total_exponent_key",
    "alter table batch_total drop constraint batch_total_currency_exponent_fkey",
  ),
  db.step(
    "drop_line_exponent_key",
    "alter table batch_line drop constraint batch_line_currency_exponent_fkey",
  ),

  db.step(
    "create_batch_skip",
    """
      create table batch_skip (
        batch_id bigint not null references batch,
        line_number integer not null,
        partner text not null,
        reference text not null,
        primary key (batch_id, line_number));
      create index batch_skip_by_reference on batch_skip (partner, reference)
      """,
  ),
  db_rules.on_update("skip_is_final", "batch_skip", "false"),
  db_rules.on_delete("skip_is_kept", "batch_skip", "false"),
  db_rules.on_insert(
    "batch_lists_its_skips",
    "batch",
    "coalesce(new.skipped_count, 0) = (select count(*) from batch_skip where batch_id = new.id)",
  ),

  db.step("add_void_skipped_by", "alter table batch_void add column skipped_by bigint[]"),

  db.step("add_first_password_chosen_by", "alter table first_password add column chosen_by text"),

  // Each taken reference has its line's value, so that skipping needs just one lookup. Postgres
  // could find a line by either of two indexes, and one of those searches a whole batch.
  db.step(
    "add_taken_value",
    """
      alter table taken_reference add column currency text, add column minor_units bigint;
      set local enable_nestloop = off;
      update taken_reference taken set currency = line.currency, minor_units = line.minor_units
      from batch_line line where line.batch_id = taken.batch_id and line.reference = taken.reference;
      alter table taken_reference
        alter column currency set not null, alter column minor_units set not null
      """,
  ),

  // This is the rule in force. It added each reference's value to the last one. Each place where a
  // rule names batch_line adds a quarter of a second to the largest commit, so there's just one.
  db_rules.always(
    "batch_adds_up_and_holds_its_payments",
    "batch",
    """
      (with line as (
          select reference, currency, exponent, minor_units from batch_line where batch_id = batch.id)
        select sum(lines.count) = batch.line_count
          and bool_and(lines.minor_units is not distinct from total.minor_units)
          and (exists (select 1 from batch_void where batch_id = batch.id)
            or not exists (
              select batch.partner, line.reference, line.currency, line.minor_units from line
              where batch.partner is not null or line.reference is not null
              except all
              select partner, reference, currency, minor_units from taken_reference
              where batch_id = batch.id))
        from (
          select line.currency, line.exponent, count(*) as count, sum(line.minor_units) as minor_units
          from line group by line.currency, line.exponent) lines
        full join (
          select currency, exponent, minor_units from batch_total where batch_id = batch.id) total
        on total.currency = lines.currency and total.exponent = lines.exponent)
      """,
  ),
  db_rules.drop("batch_adds_up_and_holds_its_references"),
]
