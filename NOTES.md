# Notes

## Open questions
None.

## Rules that must always hold
1. An amount is imported at exactly the value that the partner wrote, and reads back as that number.
2. An amount with too many fractional digits, or a sign or separator outside the grammar, is
   refused. It's never rounded or guessed at.
3. No currency's running total leaves signed 64 bits at any line of a committed batch.
4. A batch is imported whole or not at all. A refused batch leaves no lines behind, and an imported
   one has a total for each of its currencies, which is the sum of those lines.
5. What I commit is what I was shown, and it's imported once, however often I ask.
6. What was imported, by whom and when, never changes afterward.
7. Only someone who is signed in can import or look, and only an administrator sets exponents,
   records partners or voids a batch. Once my session has ended, no request of its that was still
   arriving, or comes later, is shown anything or saves anything. After I've ended it, it saves
   nothing that it had started.
8. There's always at least one administrator who isn't disabled, however requests race.
9. An operator imports nothing until their first password has been replaced by a different one.
   Accounts from before this rule are exempt.
10. No two lines of batches that aren't voided have the same partner and reference, however commits
    and voids race.
11. Each line is imported under the partner and reference that I was shown.
12. Voiding changes nothing of what was imported, by whom or when, and its own record never changes.
13. Skipping loses no payment. An import leaves a line out only when a batch that isn't voided has
    that partner's reference, in the same currency and at the same value, however commits and voids race.
14. Every line of a batch that isn't voided is at its currency's recorded exponent, however voids,
    commits and changes race. A voided batch's values never change.
15. A void names every live batch that skipped one of its payments, however commits race with it,
    apart from batches committed before skipped lines were listed.
16. Once an administrator's disabling is answered, no operator whom they added is both enabled and
    still on their first password, however requests race.

## Other rules
- An amount is an optional `-`, digits, and optionally a `.` with more digits. Leading zeros and
  `-0` are accepted.
- An exponent is a count of digits, so it's 2 for dollars.
- Running totals start at zero in each batch. A sum over several batches may not fit in 64 bits.
- Everyone who's signed in sees every committed batch.
- The service has no web page. It takes the form's multipart request, and replies with JSON.
- Each upload of the same two-column file may be committed. Its SHA-256 shows a repeat.
- There's no upload quota, since only our own staff can upload, and we can disable them.
- A refused line adds nothing to its currency's running total, so later lines are judged without it.
- Empty lines are skipped, but counted in line numbers. A file with no other lines gets 400.
- A byte-order mark is dropped from the start of any line, not just the first. It can't be seen,
  and doesn't change an amount. A line that has nothing else is malformed, and not empty.
- No column follows the amount, since an unquoted `1,234.50` could then be read as an amount of 1.
- A currency's or a partner's code has 1 to 12 capital letters or digits, and has to be spelled
  exactly. Partners are never removed.
- A `partner` field counts even if it's empty, so a two-column file that's sent with one gets 400
  `bad_partner`. A file with a bad header, or too few or too many lines, is refused for that first.
- A field that an upload doesn't read is ignored, even if it isn't UTF-8.
- A refused line shows its text, and no `reference`.
- An upload reserves no references. A commit is refused for `already_committed`, then for
  `exponent_changed`, then for `skip_changed`, and then for `already_imported`.
- A commit leaves out just the lines that were shown as skipped. If another of its lines has been
  imported since, even at the same value, it gets 409 `already_imported`. If a skipped line is no
  longer imported at that value, it gets 409 `skip_changed`. Either way its upload is kept. A skipped
  line may have moved to another batch than the one that was shown.
- A void's `skipped_by` goes by partner and reference alone. So it names a batch that skipped the
  reference while another batch had it, even at another value.
- A void's reason has 1 to 200 Unicode characters, and is kept as it was sent. It can't be all white
  space of any kind, or have a NUL. A bad reason gets 400 even for an unknown or a voided batch.
- Tracing with no `reference`, or an empty one, gets 400 even for an unknown partner. One that no
  file could have finds nothing. `GET /batches?partner=` with no code gets 404.
- A refused upload isn't stored at all, so it isn't in the audit view.
- A clean upload that isn't committed is deleted about a day later. Batch ids therefore have gaps.
- If the exponent of one of an upload's new lines differs from the one that it was shown with, its
  commit gets 409 `exponent_changed`, and the file has to be uploaded again. A skipped line is judged
  by today's exponent, so it's left out just if the amount that the partner wrote is still imported.
- An `idempotency-key` header is ignored. An upload that's sent twice makes two uploads.
- A session ends after 30 minutes unused, or 12 hours after signing in. An account has at most 20,
  and another sign-in ends the one that has been unused longest.
- A read that had wholly arrived before its session ended may still be answered. Any request that
  was still arriving gets 401, even one to sign out.
- Large commits take turns, and other writes may wait for one, for up to 10 seconds. If dozens come
  at once, some may get 503, and can be sent again.
- The largest file uploads within 5 seconds, and commits within 5, whatever was imported or voided
  before it.
- An administrator can do all that an operator can. To add another, restart with a new `ADMIN_NAME`.
- An administrator may disable any other account. Disabling yourself gets 403 `outranked`. If two
  disable each other at once, at most one succeeds.
- Disabling an administrator who's already disabled gets 204, and counts as disabling them now. An
  operator from before first passwords were tracked counts as having replaced theirs.
- An operator who still has their first password gets 403 `first_password` for an upload, whatever
  its form holds. Changing that password to itself gets 400 `bad_password`, even with its accents
  encoded another way. A later change may keep the password, or go back to any earlier one,
  even the first.
- A password has at least 8 characters and isn't a well-known one. A first password also can't be
  the account's name.
- Accounts are never removed or renamed, and a disabled one stays disabled, even if it's named in
  `ADMIN_NAME`. Someone who forgets their password needs a new account.
