// Which rows a caller may reach. A statement takes each table from one of these functions.
import sql
import server/tables
import ./currencies { Currency }

pub type Currencies {}

Currencies is tables.Unowned {
  name = "currency"
  Public = Currency
}

pub fn currencies() -> sql.Rows<Currency> { Currencies.readable() }
