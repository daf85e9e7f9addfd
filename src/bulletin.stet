// What the specialist has entered, which every sender may read.
import error
import server/store
import ./consignments { Consignment }
import ./limits { Limits }
import ./money { Rate, home_currency }

// Code that checks a shipment gets this in place of the State, so it can't reach anyone's boxes.
pub data Bulletin {
  limits: read store.Table<Int, Limits>,
  rates: read store.Table<Text, Rate>,
  consignments: read store.Table<Text, Consignment>,
}

// A year's limits stay in force until a later year has its own.
pub fn Bulletin.limits_in(self, year: Int) -> Limits {
  latest = @limits.all().through(year).reversed().limit(1).values()
  latest.first() else fail error.conflict("No limits are entered for that year.", code: "no_limits")
}

pub fn Bulletin.current_rate(self, currency: Str) -> Rate? {
  if currency == home_currency { 1 } else { @rates.get(currency) }
}
