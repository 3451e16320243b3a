-- The tables and rules as they are today, once every step in database.stet has run. The server never
-- runs this file. scenes/schema.tests checks that it has the same tables, columns, constraints,
-- indexes and rule names as the steps leave, so change it whenever you add one.
--
-- A rule is a step from server/db_rules. The database checks it at each commit, whichever program
-- writes, and database.stet has its SQL under the same name.

-- ## Accounts
-- The server library keeps these in st_member. Its other tables are acted_once and those whose
-- names begin with st_.
--
-- Rule an_administrator_is_left: no update leaves every administrator disabled or demoted.

-- An operator has a row here from when they're added until they replace that password.
create table first_password (
  operator_id text primary key references st_member,
  set_at timestamptz not null,
  chosen_by text  -- An administrator's id, or null for an operator from before that was recorded.
);

-- ## What administrators record

create table currency (
  code text primary key,
  exponent integer not null check (exponent between 0 and 18),
  unique (code, exponent)  -- Nothing needs this now. Two foreign keys once did.
);

create table partner (code text primary key);

-- ## Uploads
-- Here and below, a partner and a reference are null for a file with two columns.

-- A clean file that's waiting to be committed.
create table upload (
  id bigserial primary key,
  operator_id text not null references st_member,
  file_name text not null,
  content text not null,
  shown jsonb not null,  -- A kept_uploads.Shown.
  uploaded_at timestamptz not null default now(),
  partner text references partner
);

-- ## Batches

-- Rule batch_adds_up_and_holds_its_payments: a batch has line_count lines, and its totals are just
--   their sums, by currency and exponent, so neither a line nor a total can be added later. Until
--   it's voided, it either has no partner and no references, or has each line's reference in
--   taken_reference, once and at that line's value.
-- Rule batch_lists_its_skips: a new batch has skipped_count rows in batch_skip.
-- Rule importer_has_own_password: a new batch's operator has no row in first_password.
-- Rule batch_is_final: no row is updated.
-- Rule batch_is_kept: no row is deleted.
create table batch (
  id bigint primary key,  -- Its upload's id.
  operator_id text not null references st_member,
  file_name text not null,
  file_sha256 text not null,
  line_count integer not null check (line_count > 0),
  committed_at timestamptz not null default now(),
  partner text references partner,
  skipped_count integer  -- Null if it left out none of its file's lines.
);
create index batch_by_time on batch (committed_at, id);
create index batch_by_partner on batch (partner, committed_at, id);

-- Rule live_total_has_recorded_exponent: until its batch is voided, a total has its currency's
--   recorded exponent. That covers the lines too, since each has its total's.
-- Rule total_is_final: no row is updated.
-- Rule total_is_kept: no row is deleted.
create table batch_total (
  batch_id bigint not null references batch,
  currency text not null,
  exponent integer not null,
  minor_units bigint not null,
  primary key (batch_id, currency)
);
create index batch_total_by_currency on batch_total (currency, exponent);

-- Rule line_is_final: no row is updated.
-- Rule line_is_kept: no row is deleted.
create table batch_line (
  batch_id bigint not null references batch,
  position integer not null,     -- In the batch, counting from 0.
  line_number integer not null,  -- In the file, whose header is line 1.
  currency text not null,
  written text not null,
  exponent integer not null,
  minor_units bigint not null,
  reference text,
  primary key (batch_id, position)
);
-- Tracing finds a line by this.
create index batch_line_by_reference_and_batch on batch_line (reference, batch_id)
  where reference is not null;

-- The lines that a batch left out. Batches from before this table have none here.
-- Rule skip_is_final: no row is updated.
-- Rule skip_is_kept: no row is deleted.
create table batch_skip (
  batch_id bigint not null references batch,
  line_number integer not null,
  partner text not null,
  reference text not null,
  primary key (batch_id, line_number)
);
create index batch_skip_by_reference on batch_skip (partner, reference);

-- A void is a row of its own, so that the batch's rows stay as they were.
-- Rule void_is_final: no row is updated.
-- Rule void_is_kept: no row is deleted.
create table batch_void (
  batch_id bigint primary key references batch,
  voided_by text not null references st_member,
  voided_at timestamptz not null default now(),
  reason text not null,
  skipped_by bigint[]  -- The live batches that had skipped one of its references, or null if none.
);

-- The references of the batches that aren't voided. The key keeps two from having the same one. Each
-- has its line's value, so that skipping needs just one lookup.
create table taken_reference (
  partner text not null,
  reference text not null,
  batch_id bigint not null references batch,
  currency text not null,
  minor_units bigint not null,
  primary key (partner, reference)
);
create index taken_reference_by_batch on taken_reference (batch_id);
