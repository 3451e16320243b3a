# Minor Units Import Gate

An HTTP service on Postgres that converts the decimal amounts in payment batches to whole minor
units. An operator uploads a file, sees each line's value or the reason it has none, and commits it
only if every line is clean. An audit view shows who imported what and when. If a partner gives each
payment a reference, it can be traced, and is imported only once.

## Running it
Build it with `stet release`, and start the program in out/ with these settings:

| Setting | Meaning |
|-|-|
| `DATABASE_URL` | A Postgres 14 or later. The server creates its tables as it starts |
| `ADMIN_NAME`, `ADMIN_PASSWORD` | An administrator to add. Each name is added only once |
| `HOST`, `PORT` | Where it listens, by default 127.0.0.1 and 8080 |
| `HOSTS` | The names that it answers to, once it's deployed. Put a TLS proxy in front of it |

Then, with the same `ADMIN_NAME` and `ADMIN_PASSWORD` in your shell:

```sh
api=http://127.0.0.1:8080
token() { sed 's/.*"token":"\([^"]*\)".*/\1/'; }
log_in() { curl -s $api/login -d "name=$1" --data-urlencode "password=$2" | token; }

admin="Authorization: Bearer $(log_in "$ADMIN_NAME" "$ADMIN_PASSWORD")"
curl -H "$admin" -X PUT $api/currencies/USD --json '{"exponent": 2}'
curl -H "$admin" -X PUT $api/partners/ACME
curl -H "$admin" $api/operators --json '{"name": "ann", "password": "a first password"}'

ann="Authorization: Bearer $(log_in ann 'a first password')"
change='{"old_password": "a first password", "new_password": "one that only ann knows"}'
ann="Authorization: Bearer $(curl -s -H "$ann" $api/password --json "$change" | token)"
printf 'reference,currency,amount\nINV-1,USD,1234.5\nINV-2,USD,-0.07\n' > acme.csv
curl -H "$ann" $api/uploads -F partner=ACME -F file=@acme.csv    # the reply's id is 1
curl -H "$ann" -X POST $api/uploads/1/commit
curl -H "$ann" $api/batches
curl -H "$ann" "$api/partners/ACME/payments?reference=INV-1"
curl -H "$admin" $api/batches/1/void --json '{"reason": "sent in error"}'
curl -H "$ann" -X DELETE $api/sessions/others
```

## First passwords
An administrator chooses an operator's first password, so the operator has to replace it with a
different one before they can upload. Until then, `POST /uploads` gets 403 `first_password`, and their
account has `must_change_password` true wherever it's shown. That's false for administrators, and for
accounts that an earlier version added, so stop any copies of that version when you upgrade.

This has a limit: the administrator could make the change themselves, and import in the operator's
name. The operator's first password then fails, so they'd notice. But the administrator could also
change it back afterward. So an operator should report it if their first password fails, or if
their first sign-in has `must_change_password` false.

## If an administrator leaves, or their account is stolen
Another administrator disables them, with `POST /operators/:id/disable`. Their sessions end, they
can't sign in, and their batches stay in the audit view under their name. Each operator whom they
added, and who still has their first password, is disabled with them, and needs a new account.

Earlier versions didn't record who added an operator, so theirs count as added by any administrator
who's disabled from now on. If one was disabled before the upgrade, disable them again to shut out
those first passwords.

A stolen account can disable the other administrators too. To recover, restart with an `ADMIN_NAME`
that no account has had, and a new `ADMIN_PASSWORD`. That adds an administrator, who can disable any
other. Restarting with a disabled one's name doesn't bring them back. Then look in `GET /operators`
for accounts that the thief added and whose passwords they replaced, and disable those as well.

## Batch files
A batch is a UTF-8 CSV file whose first line is `reference,currency,amount` or `currency,amount`. It
may have 10,000 lines after that, in a form of up to 1 MiB. An amount matches `-?[0-9]+(\.[0-9]+)?`,
so it has no `+`, spaces or thousands separators. The reply has one of these for each line:

```json
{"status":"converted","line":2,"reference":"INV-1","currency":"USD","written":"1234.5","minor_units":"123450","amount":"1234.50"}
{"status":"refused","line":3,"text":"INV-2,USD,1.000","reason":"too_precise","message":"The amount has more fractional digits than its currency's exponent."}
```

A line is refused for the first that applies of `malformed_line`, `malformed_reference`,
`repeated_reference`, `already_imported`, `unknown_currency`, `malformed_amount`, `too_precise`,
`amount_out_of_range` and `total_out_of_range`. Minor units are in quotes, so that JavaScript can't
round them.

## References
A file with references is sent with one `partner` field, which has a recorded code. Otherwise it gets
400 `bad_partner`, as does a two-column file that's sent with a partner. **Two-column files aren't
checked for repeats,** so one that's sent again is imported again.

A reference is 1 to 35 ASCII letters, digits, `-`, `_`, `.` or `/`. It's compared exactly, and only
within one partner. A `repeated_reference` has the `first_line` of the file that has it, even if that
line was refused. An `already_imported` has the `batch_id` of the batch that has it and isn't voided.

An upload reserves nothing. If one of its references is taken by the time it's committed, it gets 409
`already_imported` and saves nothing. It can be committed once they're free again.

An administrator frees a batch's references by voiding it, which can't be undone. The batch stays in
the audit view as it was, and gains `voided`, with `by`, `at` and `reason`. A version from before
voiding would show it as if it weren't voided, so stop those when you upgrade.

## Correcting an exponent
Changing an exponent gets 409 `exponent_in_use` while a batch that isn't voided uses it. So void those
batches, record the right exponent, and send their files again. A voided batch still shows the
exponent, minor units and amounts that it was imported with.

## Skipping imported payments
If a partner's file repeats earlier payments, send it whole, with the field `skip_imported=true`:

```sh
curl -H "$ann" $api/uploads -F partner=ACME -F skip_imported=true -F file=@month-so-far.csv
```

A line that would be refused as `already_imported` is then skipped, if it converts to the same currency
and minor units as the imported line. A changed payment is still `already_imported`. A skipped line
adds nothing to a total, a later line with its reference is still a repeat, and it's shown like this:

```json
{"status":"skipped","line":2,"reference":"INV-1","batch_id":7}
```

If every line is skipped, the reply is 422 `nothing_new`, and nothing is kept. Any other value of the
field, a second one, or one with a two-column file gets 400 `bad_skip`, unless the file or the partner
gets refused first.

The batch has only the new lines, with their numbers in the file, and `line_count` counts those.
`file_sha256` is the whole file's. The commit's reply and the audit view have `skipped_count`, unless
it's zero. `GET /batches/:id` also has `skipped`, with each skipped line's `line` and `reference`, in
order, unless there are none. Tracing finds only imported lines.

A commit leaves out just the lines that were shown as skipped. It gets 409 `skip_changed` if one of
those is no longer imported at that value, because its batch was voided, and 409 `already_imported` if
one of the others has been imported since. Either way it saves nothing, so upload the file again.

Voiding a batch later doesn't add its lines to the batches that skipped them. Instead its `voided` has
`skipped_by`: the ids, ascending, of the batches that weren't voided at that moment, and had skipped
one of its references for the same partner. **Send those batches' files again** to import the payments.
The list never changes, and is left out if it's empty.

A batch that an earlier version committed has just its `skipped_count`. It has no `skipped`, and **no
void names it**. Earlier versions name nothing in a void, and can't commit a file with references once
the database has been upgraded, so stop them first. That upgrade takes about 20 seconds for each million
references on record.

## Routes
| Route | Who | What it does |
|-|-|-|
| `POST /login` | Anyone | Takes `name` and `password`, and returns a bearer `token` |
| `POST /logout` | Signed in | Ends this session |
| `POST /password` | Signed in | Takes `old_password` and `new_password`, ends all of your sessions, and returns a new `token` |
| `GET /sessions`, `DELETE /sessions/others` | Signed in | Lists your sessions, or ends all but this one |
| `GET /operators`, `POST /operators` | Administrator | Lists the accounts, or adds one from `name` and `password` |
| `POST /operators/:id/disable` | Administrator | Shuts out an operator, or another administrator and the first passwords that they chose, for good |
| `GET /currencies` | Signed in | Lists the exponents |
| `PUT /currencies/:code` | Administrator | Records an `exponent`, from 0 to 18 |
| `GET /partners` | Signed in | Lists the partners' codes |
| `PUT /partners/:code` | Administrator | Records a partner, for good |
| `POST /uploads` | Signed in, and not with a first password | Takes a multipart form with a `file`, and if that has references, a `partner` and perhaps `skip_imported`. Returns its lines, with 201 and an `id` if it's clean and has something new, or else with 422 |
| `POST /uploads/:id/commit` | Its uploader | Imports it as the batch of that id. A repeat gets 409 `already_committed` |
| `GET /batches` | Signed in | The audit view, newest first. Pass a page's `next` as `?after=` for the next page, and `?partner=` for one partner's batches |
| `GET /batches/:id` | Signed in | One batch, with its lines and any that it skipped |
| `POST /batches/:id/void` | Administrator | Voids a batch, for a `reason` of 1 to 200 characters. A repeat gets 409 `already_voided` |
| `GET /partners/:code/payments` | Signed in | Lists each imported line that has the `?reference=`, newest batch first, with its `batch_id`, `operator`, `committed_at` and any `voided` |

## What's proved, and what isn't
These are proved, for every input.

Amounts and files:
- An amount converts to its exact value, unless it's outside the grammar, has more fractional digits
  than the exponent (even zeros) or doesn't fit in 64 bits. In just those cases it's refused.
- Converting back gives the same number, with exactly as many fractional digits as the exponent.
- A file's text is read as a batch exactly when it has either header and 1 to 10,000 lines that
  aren't empty. Each of those is read once and in order, with its own number, text and cells, as the
  csv library defines them.

Uploading:
- A line is skipped exactly when it would be refused as `already_imported`, and converts to the same
  currency and value as the imported line. Nothing is skipped unless the form has one `skip_imported`,
  which is `true`.
- A file is clean exactly when no reference is malformed or repeated, every line whose reference is
  already imported is skipped, every other line converts, and their running totals stay within signed
  64 bits at every line.
- A reply that shows lines is 201 if the file is clean and has a new line. Otherwise it's 422
  `not_clean` or `nothing_new`.
- That reply has each line once and in order, with the right amount, reference, reason, `first_line`
  or `batch_id`. A 201 also has the right total for each currency of its new lines, even if that's zero.
- Only a clean file with a new line is kept, together with the exponents, skipped lines and partner
  that it was shown with. That partner is the one in the form. That a file needs a partner just when
  it has references is only tested.

Committing:
- A commit saves just the lines that were shown as converted, with the same values, references and
  partner. It's refused if one of their exponents has changed.
- A commit leaves a line out only after looking up the partner's references again, and finding that
  line's in the same currency and at the same value. Its list of skipped lines has just those, each
  with its own number and reference. Storing that list is only tested.
- A batch has one exact amount for each new line, in order, and no reference twice. Its running totals
  fit in 64 bits, and each currency's total is the sum of its lines, at their exponent. Nothing is
  saved of a batch that isn't clean.

Access:
- Every route but `POST /login` asks for a session. Those under /operators, and those that write
  under /currencies, /partners or /batches, are marked as an administrator's. That covers routes that
  are added later. That sessions and roles are then judged rightly is only tested.
- The check on disabling an account refuses an administrator's own, and no other. That the route
  applies it to the right account is only tested.

**The proofs stop at the libraries and at SQL.** They take each lookup's answer as right, so finding
the exponents, the partners, and a partner's imported references and their values is only tested. That
includes ignoring voided batches. They say what's handed to the database and to the JSON library, but
not that it's then stored, read back or sent rightly. They don't rule out a request that fails.

Checked at run time, by the database, whichever program writes:
- A batch has as many lines as it says, and its totals are just the sums of those lines. It and they
  are never updated, deleted or added to.
- Until it's voided, each of its lines is at its currency's recorded exponent.
- A new batch lists as many skipped lines as it says, and those are never updated or deleted.
- No two lines of batches that aren't voided have the same partner and reference, and each is held at
  its line's value. A void's record is never updated or deleted.
- The last administrator can't be disabled or demoted, and no batch is added for an operator who is
  recorded as having their first password.

Only tested:
- That a valid request is accepted, reading the form, the lookups, the reply to a commit, the audit
  view and tracing. Generated sequences of uploads, skips, commits, voids, changes of exponent and
  restarts are compared with a plain model.
- That a commit whose reference is taken gets 409 and keeps its upload, and that a void frees just its
  own batch's references, also when they race or the void is cut short.
- That a commit skips nothing for a batch whose void has been answered, even if it was under way.
- That a void names just the live batches that skipped its references, also when it races their commits.
- That an exponent can be changed once its batches are voided, also when that races a commit.
- That earlier versions' batches, voids, accounts and waiting uploads survive the upgrade.
- Saving: that an upload comes back as it was kept, and that a commit stores it whole and once,
  through races, crashes and lost replies.
- Signing in, ending sessions, and who may commit an upload. Every route but `POST /login` is tried
  with no session, and with one that has timed out, or was ended by signing out, from another desk,
  by a new password or by disabling the account. Each is also tried with a session that ends, in each
  of those ways, while the request is arriving.
- Disabling an administrator, also when two or three disable each other at once. That it shuts out
  just the first passwords that they chose, also when it races an addition or a change of password.
- That a new operator is recorded as having their first password, and refused an upload, until a
  different one is saved, through a race and through crashes.
- test/largest.py sends the built server the largest files, and checks a batch against Python's
  fractions. slow/million.sh, which the gate doesn't run, does that with a million references on
  record, and checks that the largest file uploads and commits within 5 seconds. test/histories.py,
  which needs `psql`, checks that after given and drawn histories that mislead Postgres's statistics.
