stet 55 sha384:26ddffcae810c9e652173bd82c143449b901fbec22662ef3d37be99e9c436ea6b13803723d2f2c6d0cbd96cded67af8a

// All that this program may access.
limits src/main.stet
  may listen on ($HOST or 127.0.0.1):($PORT or 8080)
  may connect to $DATABASE_URL

  // One file says which rows a statement can reach. Plain SQL can reach any.
  only src/access may use server/tables
  only src/access may use members.allowed_by_app
  only src/ledger may use src/access.tables_of_own_batches, src/access.taken_references_to_change
  only src/ledger may use src/access.skips_to_add, src/access.voids_to_add
  only src/uploads may use src/kept_uploads.keep
  only src/committing may use src/kept_uploads.take_out, src/ledger.commit
  only src/cleanup may use src/access.uploads_for_job
  nobody may use db.unchecked
