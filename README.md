# Minor Units Import Gate

This is an HTTP service for a treasury team that imports payment batches from its partners. Partners
write amounts as decimal text, such as `1234.5`, and the service converts each one to whole minor
units, such as 123450 cents. It never rounds. It refuses an amount that it can't convert exactly, and
a batch whose running total wouldn't fit in 64 bits.

An operator uploads a file, sees each line's value or the reason that it has none, and commits the file
only if every line is clean. An audit view shows who imported what and when. If a partner gives each
payment a reference, that payment can be traced, and is imported only once. The service keeps its data
in Postgres, replies with JSON, and has no web page.

## Importing a first batch
You need Stet, Postgres 14 or later, and curl 7.82 or later. This starts the server on a development
database of its own, with an administrator named `root`:

```sh
ADMIN_NAME=root ADMIN_PASSWORD='the password of root' stet run
```

Run the other examples on this page in a second shell, in order. First the administrator records a
currency and a partner, and adds an operator. A currency's *exponent* is how many fractional digits it
has, so it's 2 for dollars.

```sh
api=http://127.0.0.1:8080
token() { sed 's/.*"token":"\([^"]*\)".*/\1/'; }
log_in() { curl -s $api/login -d "name=$1" --data-urlencode "password=$2" | token; }

admin="Authorization: Bearer $(log_in root 'the password of root')"
curl -H "$admin" -X PUT $api/currencies/USD --json '{"exponent": 2}'
curl -H "$admin" -X PUT $api/partners/ACME
curl -H "$admin" $api/operators --json '{"name": "ann", "password": "a first password"}'
```

The operator signs in, and replaces the password that she was given:

```sh
ann="Authorization: Bearer $(log_in ann 'a first password')"
change='{"old_password": "a first password", "new_password": "one that only ann knows"}'
ann="Authorization: Bearer $(curl -s -H "$ann" $api/password --json "$change" | token)"
```

She uploads a file. The reply shows each line and the total, and gives the upload the `id` 1. She
commits that, and then finds it in the audit view and traces one of its payments:

```sh
printf 'reference,currency,amount\nINV-1,USD,1234.5\nINV-2,USD,-0.07\n' > acme.csv
curl -H "$ann" $api/uploads -F partner=ACME -F file=@acme.csv
curl -H "$ann" -X POST $api/uploads/1/commit
curl -H "$ann" $api/batches
curl -H "$ann" "$api/partners/ACME/payments?reference=INV-1"
```

## Batch files
A batch is a UTF-8 CSV file whose first line is `reference,currency,amount` or `currency,amount`. It
may have 10,000 lines after that, and the form that it's sent in may be up to 1 MiB. An amount matches
`-?[0-9]+(\.[0-9]+)?`, so it may have leading zeros or be `-0`, but has no `+`, spaces or thousands
separators. It can't have more fractional digits than its currency's exponent, even if they're zeros.

The reply to an upload says what became of each line, like these two. Minor units are in quotes, so
that JavaScript can't round them.

```json
{"status":"converted","line":2,"reference":"INV-1","currency":"USD","written":"1234.5","minor_units":"123450","amount":"1234.50"}
{"status":"refused","line":3,"text":"INV-2,USD,1.000","reason":"too_precise","message":"The amount has more fractional digits than its currency's exponent."}
```

A refused line shows its text in place of its cells. Its `reason` is the first of these that applies:
`malformed_line`, `malformed_reference`, `repeated_reference`, `already_imported`, `unknown_currency`,
`malformed_amount`, `too_precise`, `amount_out_of_range` and `total_out_of_range`. If any line is
refused, the reply is 422 `not_clean`, and nothing is stored.

## References
A file with references is sent with one `partner` field, which has a recorded partner's code. Otherwise
it gets 400 `bad_partner`, and so does a two-column file that's sent with a partner.

A reference is 1 to 35 ASCII letters, digits, `-`, `_`, `.` or `/`. It's compared exactly, and only
within one partner. A line that's refused as `repeated_reference` gives the `first_line` of the file
that has its reference, even if that line was refused too. One that's refused as `already_imported`
gives the `batch_id` of the batch that has it and isn't voided.

An upload reserves nothing. If one of its references is taken by the time it's committed, the commit
gets 409 `already_imported` and saves nothing. It can be committed once they're free again.

## Skipping imported payments
If a partner's file repeats earlier payments, send it whole, with the field `skip_imported=true`:

```sh
{ cat acme.csv; echo 'INV-3,USD,10'; } > month-so-far.csv
curl -H "$ann" $api/uploads -F partner=ACME -F skip_imported=true -F file=@month-so-far.csv
curl -H "$ann" -X POST $api/uploads/2/commit
```

A line that would be refused as `already_imported` is then skipped, if it converts to the same currency
and minor units as the imported line. A payment that has changed is still refused. A skipped line adds
nothing to a total, and a later line with its reference is still a repeat. It's shown like this:

```json
{"status":"skipped","line":2,"reference":"INV-1","batch_id":1}
```

If every line is skipped, the reply is 422 `nothing_new`, and nothing is kept. The upload gets 400
`bad_skip` if the field has any other value, is sent twice or comes with a two-column file, unless the
file or the partner is refused first.

A commit leaves out just the lines that were shown as skipped. It gets 409 `skip_changed` if one of
those is no longer imported at that value, because its batch was voided. It gets 409 `already_imported`
if one of the others has been imported since, even at the same value. Either way it saves nothing, so
upload the file again.

The batch has only the new lines, with their numbers in the file, and `line_count` counts those.
Its `file_sha256` is the whole file's. If any lines were skipped, the commit's reply and the audit view
have a `skipped_count`, and `GET /batches/:id` also has `skipped`, which gives each one's `line` and
`reference` in order. Tracing finds only the lines that were imported.

## Voiding a batch
If a batch was wrong, an administrator voids it. That frees its references, and can't be undone.

```sh
curl -H "$admin" $api/batches/1/void --json '{"reason": "sent in error"}'
```

The batch stays in the audit view as it was, and gains `voided`, which has `by`, `at` and `reason`.

A void doesn't add its batch's lines to the batches that skipped them. Instead `voided` names those
batches in `skipped_by`, as this one names batch 2. **Send their files again** to import the payments.
The list has the ids, in ascending order, of the batches that weren't voided at that moment and had
skipped one of its references for the same partner. It never changes, and is left out if it's empty.

Voiding is also how to correct an exponent. Changing one gets 409 `exponent_in_use` while a batch that
isn't voided uses it. So void those batches, record the right exponent, and send their files again,
along with any upload whose commit now gets 409 `exponent_changed`. A voided batch still shows the
exponent, minor units and amounts that it was imported with.

## Accounts
An operator who has left a session open at a shared desk can end it from any other:

```sh
curl -H "$ann" -X DELETE $api/sessions/others
```

### First passwords
An administrator chooses an operator's first password, so the operator has to replace it with a
different one before they can upload. Until then, `POST /uploads` gets 403 `first_password`, and their
account is shown with `must_change_password` true. That's always false for an administrator.

### If an administrator leaves, or their account is stolen
Another administrator disables them, with `POST /operators/:id/disable`. Their sessions end and they
can't sign in, but their batches stay in the audit view under their name. Each operator whom they
added, and who still has their first password, is disabled with them, and needs a new account.

If no administrator whom you trust is left, restart the server with an `ADMIN_NAME` that no account has
had, and a new `ADMIN_PASSWORD`. That adds an administrator, who can disable any other. Restarting with
a disabled one's name doesn't bring them back. After a theft, also look in `GET /operators` for
accounts that the thief added and whose passwords they replaced, and disable those as well.

## Routes
Every route but the first needs the header `Authorization: Bearer` with a token.

| Route | Who | What it does |
|-|-|-|
| `POST /login` | Anyone | Takes `name` and `password`, and returns a bearer `token` |
| `POST /logout` | Signed in | Ends this session |
| `POST /password` | Signed in | Takes `old_password` and `new_password`, ends all of your sessions, and returns a new `token` |
| `GET /sessions`, `DELETE /sessions/others` | Signed in | Lists your sessions, or ends all but this one |
| `GET /operators`, `POST /operators` | Administrator | Lists the accounts, or adds one from `name` and `password` |
| `POST /operators/:id/disable` | Administrator | Shuts out an operator, or another administrator and the first passwords that they chose, for good |
| `GET /currencies` | Signed in | Lists the exponents |
| `PUT /currencies/:code` | Administrator | Records an `exponent`, from 0 to 18 |
| `GET /partners` | Signed in | Lists the partners' codes |
| `PUT /partners/:code` | Administrator | Records a partner, for good |
| `POST /uploads` | Signed in, and not with a first password | Takes a multipart form with a `file`, and if that has references, a `partner` and perhaps `skip_imported`. Returns its lines, with 201 and an `id` if it's clean and has something new, or else with 422 |
| `POST /uploads/:id/commit` | Its uploader | Imports it as the batch of that id. A repeat gets 409 `already_committed` |
| `GET /batches` | Signed in | Lists everyone's batches, newest first, which is the audit view. Pass a page's `next` as `?after=` for the next page, and `?partner=` for one partner's batches |
| `GET /batches/:id` | Signed in | Shows one batch, with its lines and any that it skipped |
| `POST /batches/:id/void` | Administrator | Voids a batch, for a `reason` of 1 to 200 characters. A repeat gets 409 `already_voided` |
| `GET /partners/:code/payments` | Signed in | Lists each imported line that has the `?reference=`, newest batch first, with its `batch_id`, `operator`, `committed_at` and any `voided` |

## What it doesn't protect you from
- **A two-column file isn't checked for repeats.** One that's sent again is imported again, and only
  its `file_sha256` in the audit view shows that.
- **A payment is imported again if its reference is respelled, or the wrong partner is chosen.** `001`
  and `1` are different references, and so are `INV-9` and `inv-9`. Take care with a file that has been
  through a spreadsheet, which may drop leading zeros.
- **A file that was cut short can still be clean.** A file needs no final line break or control total,
  so if `Z-1,USD,1234.56` is cut to `Z-1,USD,12`, it's shown as 12.00. Compare the reply's lines and
  totals with the partner's own before you commit.
- **An administrator can import in a new operator's name,** by replacing the first password themselves.
  They can even change it back afterward. So an operator should report it if their first password
  fails, or if their first sign-in has `must_change_password` false.
- **Two accounts' names can look alike.** An administrator can add an `ann` whose first letter is
  Cyrillic, beside the real one. Only `operator_id` in the audit view visibly tells them apart, and
  tracing shows just the name.
- **A stolen administrator's account can disable the other administrators,** and void any batch.
  Neither can be undone, though you can regain control as described above.
- **A restored backup brings back ended sessions** unless it's marked as a copy, and it reuses batch
  ids either way. See [Restoring a backup](#restoring-a-backup).

## Deploying
Build the server with `stet release`, and start out/main with these settings:

| Setting | Meaning |
|-|-|
| `DATABASE_URL` | The address of a Postgres 14 or later. The server creates its tables as it starts |
| `ADMIN_NAME`, `ADMIN_PASSWORD` | An administrator to add. Each name is added only once, so restart with a new one to add another |
| `HOST`, `PORT` | Where it listens, which by default is 127.0.0.1 and 8080 |
| `HOSTS` | The names that it answers to. Put a TLS proxy in front of it |

### Upgrading
**Stop every copy of the earlier version first.** Depending on its age, it would add operators who
needn't replace their first password, show a voided batch as if it weren't voided, commit a line that
was shown as skipped, name no batches in a void, or fail to commit any file with references.

The new version then upgrades the database as it starts, which can take about 20 seconds for each
million references on record. Batches, voids, accounts and waiting uploads all survive, but an earlier
version didn't record everything:
- An operator from before first passwords were tracked counts as having replaced theirs.
- If it wasn't recorded who chose an operator's first password, disabling any administrator disables
  that operator too. If an administrator was disabled before the upgrade, disable them again to shut
  out those first passwords.
- A batch from before skipped lines were listed has just its `skipped_count`. It has no `skipped`, and
  **no void names it**.

### Restoring a backup
A backup still has the sessions that were ended after it was made. So mark the restored database as a
copy before you start the server on it, by running `update st_origin set is_copy = true` there. The
server then ends every session as it starts.

Even so, the batches that were imported after the backup are gone, and new ones will be given their
ids. Tell anyone who keeps those ids. `stet doc SQL-OPERATIONS.backups` says what else comes back, such
as old passwords and accounts that were disabled since.

## What's proved, and what's only tested
### Proved
Stet's prover shows that each of these is true for every input.

About amounts and files:
- An amount converts to its exact value, unless it's outside the grammar, has more fractional digits
  than the exponent (even zeros) or doesn't fit in 64 bits. In just those cases it's refused.
- Converting back gives the same number, with exactly as many fractional digits as the exponent.
- A file's text is read as a batch exactly when it has either header and 1 to 10,000 lines that
  aren't empty. Each of those is read once and in order, with its own number, text and cells, as the
  csv library defines them.

About uploading:
- Nothing is skipped unless the form has one `skip_imported`, which is `true`. A line is then skipped
  exactly when it would be refused as `already_imported`, and converts to the same currency and value
  as the imported line.
- A file is clean exactly when no reference is malformed or repeated, every line whose reference is
  already imported is skipped, every other line converts, and their running totals stay within signed
  64 bits at every line.
- A reply that shows lines is 201 if the file is clean and has a new line. Otherwise it's 422
  `not_clean` or `nothing_new`.
- That reply has each line once and in order, with the right amount, reference, reason, `first_line`
  or `batch_id`. A 201 also has the right total for each currency of its new lines, even if that's zero.
- Only a clean file with a new line is kept, together with the exponents, skipped lines and partner
  that it was shown with. That partner is the one in the form. That a file needs a partner just when
  it has references is only tested.

About committing:
- A commit saves just the lines that were shown as converted, with the same values, references and
  partner. It's refused if one of their exponents has changed.
- A commit leaves a line out only after looking up the partner's references again, and finding that
  line's in the same currency and at the same value. Its list of skipped lines has just those, each
  with its own number and reference. Storing that list is only tested.
- A batch has one exact amount for each new line, in order, and no reference twice. Its running totals
  fit in 64 bits, and each currency's total is the sum of its lines, at their exponent. Nothing is
  saved of a batch that isn't clean.

About access:
- Every route but `POST /login` asks for a session. Those under /operators, and those that write
  under /currencies, /partners or /batches, are marked as an administrator's. That covers routes that
  are added later. That sessions and roles are then judged rightly is only tested.
- The check on disabling an account refuses an administrator's own, and no other. That the route
  applies it to the right account is only tested.

**The proofs stop at the libraries and at SQL.** They take each lookup's answer as right, so finding
the exponents, the partners, and a partner's imported references and their values is only tested. That
includes ignoring voided batches. They say what's handed to the database and to the JSON library, but
not that it's then stored, read back or sent rightly. They don't rule out a request that fails.

### Checked by the database
The database checks these as it runs, whichever program writes to it.
- A batch has as many lines as it says, and its totals are just the sums of those lines. The batch,
  its lines and its totals are never updated, deleted or added to.
- Until a batch is voided, each of its lines is at its currency's recorded exponent.
- A new batch lists as many skipped lines as it says, and those are never updated or deleted.
- No two lines of batches that aren't voided have the same partner and reference, and each is held at
  its line's value. A void's record is never updated or deleted.
- The last administrator can't be disabled or demoted, and no batch is added for an operator who is
  recorded as having their first password.

### Only tested
- A valid request is accepted, its form is read rightly, the lookups find the right rows, and a commit's
  reply, the audit view and tracing show them rightly. Generated sequences of uploads, skips, commits,
  voids, changes of exponent and restarts are compared with a plain model.
- An upload comes back as it was kept, and a commit stores it whole and once, through races, crashes
  and lost replies.
- A commit whose reference is taken gets 409 and keeps its upload. A void frees just its own batch's
  references, also when it races a commit or is cut short.
- A commit skips nothing for a batch whose void has been answered, even if it was under way. A void
  names just the live batches that skipped its references, also when it races their commits.
- An exponent can be changed once its batches are voided, also when that races a commit.
- Signing in and ending sessions work, and only its uploader can commit an upload. Every route but
  `POST /login` refuses a caller with no session, and one whose session has timed out or was ended by
  signing out, from another desk, by a new password or by disabling the account. It also does so if
  the session ends in one of those ways while the request is arriving.
- A new operator is recorded as having their first password, and can't upload until a different one is
  saved, through a race and through crashes.
- An administrator can be disabled, also when two or three disable each other at once. That shuts out
  just the first passwords that they chose, also when it races an addition or a change of password.
- Earlier versions' batches, voids, accounts and waiting uploads survive an upgrade.
- The built server takes the largest files, and converts a batch just as Python's fractions do. The
  largest file uploads within 5 seconds and commits within 5, with a million references on record, and
  after histories that mislead Postgres's statistics.

## Working on it
`stet prove --thorough` checks the proofs, and `stet test --thorough --scripts` runs the tests, one of
which needs `psql`. The test with a million references takes a few minutes, so it's run by itself, with
`stet build && slow/million.sh`.

NOTES.md lists the rules that must always hold, and the smaller ones that this page leaves out.

| To find | Read |
|-|-|
| How a file is read and judged | src/batch_file.stet, amount.stet, references.stet and review.stet |
| How it's uploaded, kept and committed | src/upload_form.stet, uploads.stet, kept_uploads.stet, committing.stet and ledger.stet |
| Who may reach which rows | src/access.stet |
| Today's tables and the database's rules | src/schema.sql |
| The tests of the whole server | src/scenes/, which has a file for each subject, and their helpers in helpers.tests |
| The tests of the built program | test/ and slow/ |
