# Notes

## Open questions
- **How is an administrator shut out?** Today nobody can: disabling one gets 403 `outranked`, even
  from another administrator. So one who leaves, or whose password is stolen, keeps their access.
  The alternative is to let administrators disable each other, and then a stolen account could too.
- **May an administrator know an operator's password?** They choose the first one, and nothing makes
  the operator change it. Until they do, the administrator can import in their name, and the audit
  view can't tell. The alternative is an invitation, with which the operator chooses their own.
- **How much may one operator upload?** We set no limit on the number of uploads, each of up to
  1 MiB and kept for a day, so a signed-in script could fill the disk. A quota needs a number.
- **What is the grammar of an amount?** SPEC.md speaks of a declared grammar and doesn't give one.
  We took the narrowest that fits its examples: an optional `-`, digits, and optionally a `.` with
  more digits. Leading zeros and `-0` are accepted, since their value isn't in doubt.
- **Is the exponent 2 or 100 for dollars?** SPEC.md calls it "how many minor units make a major
  one", but also compares it with a count of digits. We took 2, as ISO 4217 does.
- **Does a running total carry over from earlier batches?** We took it to start at zero in each
  batch. A sum over several batches may not fit in 64 bits.
- **May an exponent change?** We allow it only until a batch is committed in that currency, since
  it would change what the stored minor units mean. After that, a new exponent needs a new code.
- **Who may see the audit view?** We took the operators to be one team, so anyone who is signed in
  sees every committed batch.
- **Is the import form a web page?** We built the service that takes its multipart request, with
  JSON replies and bearer tokens, and no page.
- **Is the same file, uploaded again, a mistake?** A partner may send equal batches on purpose, so
  each upload may be committed. The audit view has the file's SHA-256, which shows a repeat.

## Rules that must always hold
1. An amount is imported at exactly the value that the partner wrote, and reads back as that number.
2. An amount with too many fractional digits, or a sign or separator outside the grammar, is
   refused. It's never rounded or guessed at.
3. No currency's running total leaves signed 64 bits at any line of a committed batch.
4. A batch is imported whole or not at all. A refused batch leaves no lines behind, and an imported
   one has a total for each of its currencies, which is the sum of those lines.
5. What I commit is what I was shown, and it's imported once, however often I ask.
6. What was imported, by whom and when, never changes afterward.
7. Only someone who is signed in can import or look, and only an administrator sets exponents. Once
   my session has ended, no request of its that was still arriving, or comes later, is shown
   anything or saves anything. After I've ended it, it saves nothing that it had started.

## Other rules
- A refused line adds nothing to its currency's running total, so later lines are judged without it.
- Empty lines are skipped, but counted in line numbers. A file with no other lines gets 400.
- A byte-order mark is dropped from the start of any line, not just the first. It can't be seen,
  and doesn't change an amount. A line that has nothing else is malformed, and not empty.
- A file has no third column, since an unquoted `1,234.50` could then be read as an amount of 1.
- A currency's code has 1 to 12 capital letters or digits, and a file has to spell it exactly.
- A refused upload isn't stored at all, so it isn't in the audit view.
- A clean upload that isn't committed is deleted about a day later. Batch ids therefore have gaps.
- If the exponent of one of an upload's currencies differs from the one that it was shown with, its
  commit gets 409 `exponent_changed`, and the file has to be uploaded again.
- Changing an exponent that a committed batch uses gets 409 `exponent_in_use`.
- An `idempotency-key` header is ignored. An upload that's sent twice makes two uploads.
- A session ends after 30 minutes unused, or 12 hours after signing in. An account has at most 20,
  and another sign-in ends the one that has been unused longest.
- A read that had wholly arrived before its session ended may still be answered. Any request that
  was still arriving gets 401, even one to sign out.
- Large commits take turns. If dozens come at once, some may get 503, and can be sent again.
- An administrator can do all that an operator can. To add another, restart with a new `ADMIN_NAME`.
- A password has at least 8 characters and isn't a well-known one. A first password also can't be
  the account's name.
- Accounts are never removed or renamed, and a disabled one stays disabled. Someone who forgets
  their password needs a new account.
