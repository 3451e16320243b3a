# Minor Units Import Gate

An HTTP service on Postgres that converts the decimal amounts in payment batches to whole minor
units, and imports a batch only if every line is clean.
