// A job that runs by itself. One copy of the server takes each turn, in a transaction.
import server/jobs_sql
import ./access

pub fn run() {
  jobs_sql.every("delete abandoned uploads", 1h, tx => {
    tx.execute("delete from {access.uploads_for_job()} where uploaded_at < now() - {24h}")
  })
}
