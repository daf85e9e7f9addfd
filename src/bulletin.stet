// What the specialist has entered, which every sender may read.
import error
import time { Date }
import server/store
import ./consignments { Consignment }
import ./limits { Limits }
import ./money { Rate, home_currency }

// Code that checks a shipment gets this in place of the State, so it can't reach anyone's boxes.
pub data Bulletin {
  limits: read store.Table<Int, Limits>,
  rates: read store.Table<Text, Rate>,
  consignments: read store.Table<Text, Consignment>,
}

pub fn Bulletin.limits_in(self, year: Int) -> Limits {
  claim succeeds == @has_limits_for(year)
  claim if succeeds { @are_in_force(result, year) }

  since = @limits.all().through(year).keys().max()
    else fail error.conflict("No limits are entered for that year.", code: "no_limits")
  @limits.get(since) else panic("a listed key has a row")
}

// Returns the limits of the latest year that has its own.
pub fn Bulletin.latest_limits(self) -> Limits? { @limits.get(try @limits.all().keys().max()) }

pub spec fn Bulletin.has_limits_for(self, year: Int) -> Bool {
  any since: Int { since <= year and @limits.row(since) is not none }
}

// A year's limits stay in force until a later year has its own.
pub spec fn Bulletin.are_in_force(self, limits: Limits, year: Int) -> Bool {
  any since: Int {
    since <= year and @limits.row(since) == limits and every later: Int {
      if since < later <= year { @limits.row(later) is none }
    }
  }
}

// Returns the arrival and the id of each open consignment, by arrival and then oldest first.
pub fn Bulletin.open_arrivals(self) -> List<(Date, Text)> {
  claim every it in result {
    @is_open(it.1) and @consignments.row(it.1)?.schedule.arrival == it.0
  }

  claim every id: Text {
    if @is_open(id) { result.any(it => it.1 == id) }
  }

  @consignments.all()
    .keys()
    .filter_map(id => {
      consignment = @consignments.get(id) else panic("a listed key has a row")
      if consignment.is_open() { (consignment.schedule.arrival, id) } else { none }
    })
    .sorted()
}

pub spec fn Bulletin.is_open(self, consignment_id: Str) -> Bool {
  @consignments.row(consignment_id) is some(consignment) and consignment.schedule.stage is :open
}

pub spec fn Bulletin.is_open_and_not_overdue(self, consignment_id: Str, today: Date) -> Bool {
  @is_open(consignment_id)
    and @consignments.row(consignment_id) is some(consignment)
    and consignment.schedule.arrival >= today
}

pub fn Bulletin.current_rate(self, currency: Str) -> Rate? {
  if currency == home_currency { 1 } else { @rates.get(currency) }
}

// Returns the rate for a box on this consignment.
pub fn Bulletin.rate_on(self, consignment: Consignment, currency: Str) -> Rate {
  claim @is_rate_on(consignment, currency, result)

  if currency != home_currency and consignment.rates_on_arrival is some(kept) {
    return kept.get(currency) else panic("a consignment keeps every rate when it arrives")
  }

  @current_rate(currency) else panic("a currency never loses its rate")
}

pub spec fn Bulletin.is_rate_on(self, consignment: Consignment, currency: Str, rate: Rate) -> Bool {
  if currency == "PHP" {
    rate == 1
  } else if consignment.rates_on_arrival is some(kept) {
    kept.get(currency) == rate
  } else {
    @rates.row(currency) == rate
  }
}
