# Reviews

## 2027-01-07, of e42e0fd (after `skip_imported`)
**No bug found.**

### What was tried
All of it was sent to the built server, on Postgres 15.
- Amounts and running totals at both ends of 64 bits, and outside the grammar. Bare CRs, stray quotes,
  byte-order marks, UTF-16, a second header, and forms that are cut short. Odd file names, references
  (`NULL`, `..`, `001`), account names, void reasons, ids and page cursors. README.md's first example.
- Strangers, another operator's upload, and an operator on an administrator's routes. Ending a session
  that had eight large commits under way: none was saved after the reply.
- Ten desks uploading, skipping and committing overlapping files while two others voided, on two
  servers, one of which was killed five times. Each of the 1,846 batches was as shown, no reference was
  live twice, and no line was skipped for a batch whose void was answered before the commit was sent.
- The largest files: twelve commits at once, a kill during a commit and then a retry, 2,000 currencies
  in one file, and skipping when Postgres's statistics are out of date.
- Upgrading from the version before skipping, with an upload waiting.

### Seen, but too small to call bugs
- A skipping upload of 10,000 lines can take 12 s rather than 0.2 s, and its commit as long. Import 400
  two-column files of one or two lines, and one file with a single reference. Let Postgres analyze the
  tables, import 9,999 references, and send those again with one more and `skip_imported=true`. The
  answers are right, and it's fast again after the next automatic analysis, within about a minute. It
  didn't happen with five lines to a file, or with five references on record.
- A `skip_imported` that isn't UTF-8 gets a 400 that names the field, but has no code `bad_skip`.

### For the owner to decide
Each of these was seen, and could hurt someone. All but the last are named in README.md or NOTES.md.
1. **A void can leave a skipped payment in no live batch, with no warning.** Import `INV-1` as batch a,
   import `INV-1` and `INV-2` with `skip_imported` as batch b, and void a. The void's reply doesn't
   mention b. Batch b still has `skipped_count` 1, and doesn't say which line that was, or which batch
   it relied on. If b was the month's last file, `INV-1` stays out until someone thinks to send it again.
   Should a void name the batches that relied on it?
2. **A wrong exponent can never be corrected once it's used.** Record KRW as 2, import `KRW,5`, and void
   that batch. Setting KRW to 0 still gets 409 `exponent_in_use`, so every later KRW amount is 100 times
   too large. Should voided batches still fix an exponent?
3. **A two-column file that's sent twice is imported twice,** with no warning, though its SHA-256 is
   already on record.
4. **An administrator can import in a new operator's name.** They replace the first password, import,
   and change it back. The operator's only clue is `must_change_password` false at their first sign-in.
5. **One stolen administrator's account can disable the others, and void any batch.** Neither can be
   undone. Restarting with a new `ADMIN_NAME` does restore access.
6. **A copy of the previous version that's left running can commit a line that was shown as skipped.**
   It does so if that line's batch has been voided since. Only README.md's advice to stop old copies
   prevents it.
7. **A file that was cut short before it was uploaded can be clean.** If its last line
   `Z-1,USD,1234.56` is cut to `Z-1,USD,12`, that's shown as 12.00, since a file needs no final line
   break or control total. Only the operator's reading of the reply would catch it.

## 2027-01-07, of e5fb297 (the same code, where the review above didn't look)
**No bug found.** The nearest is the lookup below, which can refuse valid uploads for up to a minute.

### What was tried
All of it was sent to the built server, on Postgres 15.
- Accounts, on two servers, 60 times each: a sign-in racing a new password, both of those racing a
  disabling, two new passwords at once, and a new password racing `DELETE /sessions/others`. No session
  outlived what should have ended it. Also 40 sign-ins to one account, listing 241 accounts, first
  passwords replaced by nearly the same one, and `ADMIN_NAME` as an operator's name or with a short password.
- Database connections cut several times a second while four desks imported 240 batches. Each was saved
  once and as shown, after 75 commits had got 503 and been sent again. Hanging up during a large commit.
- A long history: paging through 60,000 batches, and then the largest files. A page of 100 batches with
  300 currencies each. A month of shuffled month-so-far files, whose 31 totals added up to the last file's.
- A dump and a restore, after which the audit view, a waiting upload and the database's rules were intact.
  The deletion of old uploads, with the stored times moved back.
- Odd JSON for an exponent, other methods and queries, a repeated `idempotency-key`, `HOSTS`, and forms
  with a field after the file, a transfer encoding, or their own boundary inside the file.

### Seen, but too small to call a bug
- **After a large void, a valid upload can take 30 s and get 503, where it usually takes 0.1 s.** On a
  new database, import 10,000 references for ACME, then a file with one more, and void the first batch.
  Wait for Postgres to vacuum and analyze, which takes about a minute. Upload four files of 10,000 new
  references, commit them, and upload a fifth. That got 503 after 30 s, twice, and then 201 in 0.1 s,
  once Postgres had analyzed again. With two references left live, and files imported one at a time, the
  second upload took 11 s and the third 22 s. With 0, 3, 5 or 10 left, nothing was slow. It needs no
  `skip_imported`, unlike the slow upload above. It loses nothing and ends by itself, but trial imports
  followed by loading old files could meet it.

### For the owner to decide
Each of these was seen, and could hurt someone. They follow on from the seven above.

8. **A payment is imported again if its reference is respelled, or the wrong partner is chosen.** Import
   `001,USD,5` and `INV-9,USD,7` for ACME. With `skip_imported`, `1,USD,5` and `inv-9,USD,7` then commit
   as new, and so does the unchanged file for BETA. README.md says that references are compared exactly,
   and within one partner. But a spreadsheet can drop the zeros from a whole month's file. Should an
   upload warn of near matches, or of a SHA-256 that's on record for another partner?
9. **Restoring a backup brings back ended sessions, and reuses batch ids.** Dump the database, end a
   desk's session, and import batch 8. After a restore, that desk's token imported a different batch 8.
   Running `update st_origin set is_copy = true` before starting does end the sessions
   (`stet doc SQL-OPERATIONS.backups`). README.md says nothing on restoring.
10. **Two accounts can look the same in the audit view.** An administrator can add `аnn`, with a Cyrillic
    first letter, beside `ann`, and import as her double. Only `operator_id` visibly differs, and tracing
    shows just the name. Unlike 4, the real ann gets no clue. Should names be ASCII?
11. **A disabled administrator can still take over an operator who has their first password.** root adds
    bob, and is disabled. That password still signs in, can be replaced, and then imports as bob.
    README.md says to have such operators change theirs, but no route says who added an account.
    Should disabling an administrator also shut out the first passwords that they chose?
