# Notes

## Open questions
None.

## Rules that must always hold
These hold however requests race.

1. An amount is imported at exactly the value that the partner wrote, and reads back as that number.
   One with too many fractional digits, or a sign or separator outside the grammar, is refused. It's
   never rounded or guessed at.
2. No currency's running total leaves signed 64 bits at any line of a committed batch.
3. A batch is imported whole or not at all. A refused batch leaves no lines behind, and an imported
   one has a total for each of its currencies, which is the sum of those lines.
4. What I commit is what I was shown, under the same partner and references. It's imported once,
   however often I ask.
5. What was imported, by whom and when, never changes, even once it's voided. Nor does a void's record.
6. Every line of a batch that isn't voided is at its currency's recorded exponent.
7. No two lines of batches that aren't voided have the same partner and reference.
8. Skipping loses no payment. An import leaves a line out only when a batch that isn't voided has
   that partner's reference, in the same currency and at the same value. A void names every live batch
   that skipped one of its payments, apart from batches committed before skipped lines were listed.
9. Only someone who is signed in can import or look, and only an administrator sets exponents,
   records partners or voids a batch. Once my session has ended, no request of its that was still
   arriving, or comes later, is shown anything or saves anything. After I've ended it, it saves
   nothing that it had started.
10. There's always at least one administrator who isn't disabled.
11. An operator imports nothing until their first password has been replaced by a different one,
    unless their account is from before first passwords were tracked. Once an administrator's disabling
    is answered, no operator whom they added is both enabled and still on their first password.

## Other rules
Files and uploads:
- Running totals start at zero in each batch. A sum over several batches may not fit in 64 bits.
- A refused line adds nothing to its currency's running total, so later lines are judged without it.
- Empty lines are ignored, but counted in line numbers. A file with no other lines gets 400.
- A byte-order mark is dropped from the start of any line, not just the first. It can't be seen,
  and doesn't change an amount. A line that has nothing else is malformed, and not empty.
- No column follows the amount, since an unquoted `1,234.50` could then be read as an amount of 1.
- A currency's or a partner's code has 1 to 12 capital letters or digits, and has to be spelled
  exactly.
- A file with a bad header, or too few or too many lines, is refused for that before its partner is
  looked at. A `partner` field counts even if it's empty.
- A field that an upload doesn't read is ignored, even if it isn't UTF-8.
- An `idempotency-key` header is ignored. An upload that's sent twice makes two uploads.
- There's no upload quota, since only our own staff can upload, and we can disable them.
- A clean upload that isn't committed is deleted about a day later. Batch ids therefore have gaps.

Commits:
- A commit is refused for `already_committed`, then for `exponent_changed`, then for `skip_changed`,
  and then for `already_imported`. After any of the last three, its upload is still kept.
- It gets 409 `exponent_changed` if the exponent of one of its new lines differs from the one that was
  shown. A skipped line is judged by today's exponent, so it's left out just if the amount that the
  partner wrote is still imported. That may be in another batch than the one that was shown.
- The largest file uploads within 5 seconds, and commits within 5, whatever was imported or voided
  before it.
- Large commits take turns, and other writes may wait for one, for up to 10 seconds. If dozens come
  at once, some may get 503, and can be sent again.

Voids and tracing:
- A void's `skipped_by` goes by partner and reference alone. So it names a batch that skipped the
  reference while another batch had it, even at another value.
- A void's reason is counted in Unicode characters, and is kept as it was sent. It can't be all white
  space of any kind, or have a NUL. A bad reason gets 400 even for an unknown or a voided batch.
- Tracing with no `reference`, or an empty one, gets 400 even for an unknown partner. One that no
  file could have finds nothing. `GET /batches?partner=` with no code gets 404.

Accounts and sessions:
- A session ends after 30 minutes unused, or 12 hours after signing in. An account has at most 20,
  and another sign-in ends the one that has been unused longest.
- A read that had wholly arrived before its session ended may still be answered. Any request that
  was still arriving gets 401, even one to sign out.
- An administrator can do all that an operator can.
- Disabling yourself gets 403 `outranked`. If two administrators disable each other at once, at most
  one succeeds. Disabling one who's already disabled gets 204.
- An operator who still has their first password gets 403 `first_password` for an upload, whatever
  its form holds. Changing that password to itself gets 400 `bad_password`, even with its accents
  encoded another way. A later change may keep the password, or go back to any earlier one,
  even the first.
- A password has at least 8 characters and isn't a well-known one. A first password also can't be
  the account's name.
- Accounts are never removed or renamed. Someone who forgets their password needs a new account.
