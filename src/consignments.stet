// A consignment is the cargo that travels on one sailing, with boxes from many senders.
import error
import json { Json }
import time { Date }
import ./labels { Label }
import ./money { Rate }

// Boxes can be added, changed and taken out only while their consignment is open.
pub type Stage = open | sailed | arrived

// `arrival` is the date in the Philippines, which is an estimate until the ship has arrived.
pub data Schedule { name: Label, arrival: Date, stage: Stage = :open }
pub Schedule is Json

// The Philippines are at UTC+8 all year.
pub fn philippine_date(moment: Moment) -> Date { time.date(moment + 8h) }

// The fields of a schedule that the specialist gave in one request.
pub data ScheduleChange { name: Label? = none, arrival: Date? = none, stage: Stage? = none }
pub ScheduleChange is Json { null_is_none = false }

// A ship doesn't arrive on its estimate unless the specialist says so, since an overdue one's may
// be in the wrong year.
pub fn Schedule.changed_by(self, change: ScheduleChange) -> Schedule {
  claim fails == (@stage is not :arrived and change.stage == :arrived and change.arrival is none)
  claim if succeeds and @stage is not :arrived and result.stage is :arrived {
    change.arrival == result.arrival
  }

  stage = change.stage else @stage
  arrival = if stage is :arrived and @stage is not :arrived {
    error.check_field("arrival", change.arrival, "is needed to mark a consignment as arrived")
  } else {
    change.arrival else @arrival
  }

  Schedule { name: change.name else @name, arrival, stage }
}

pub data Arrival { date: Date, rates: Map<Text, Rate> }

// `last_undone` is what it had when it last stopped being arrived.
pub data Consignment {
  schedule: Schedule,
  rates_on_arrival: Map<Text, Rate>? = none,
  last_undone: Arrival? = none,
}

// The year isn't stored anywhere else, so a delay moves every shipment on board at once.
pub fn Consignment.year(self) -> Int { @schedule.arrival.year }

pub fn Consignment.is_open(self) -> Bool { @schedule.stage is :open }

pub fn Consignment.check_open(self) {
  if not @is_open() {
    fail error.conflict("That consignment has sailed.", code: "sailed")
  }
}

// Any stage may follow any other, so that the specialist can undo a mistake.
pub fn Consignment.reschedule(edit self, schedule: Schedule, current_rates: Map<Text, Rate>) {
  claim @schedule == schedule

  // It has rates of its own just while it has arrived, and they don't change meanwhile.
  claim (@rates_on_arrival is not none) == (schedule.stage is :arrived)
  claim if @rates_on_arrival is some(kept) {
    kept == (old @rates_on_arrival else (old self).rates_to_keep(schedule.arrival, current_rates))
  }

  // It remembers the date and the rates that it had when it last stopped being arrived.
  claim if old @rates_on_arrival is some(rates) and schedule.stage is not :arrived {
    @last_undone is some(undone) and undone.date == old @schedule.arrival and undone.rates == rates
  } else {
    @last_undone == old @last_undone
  }

  if schedule.stage is not :arrived {
    if @rates_on_arrival.take() is some(rates) {
      @last_undone = Arrival { date: @schedule.arrival, rates }
    }
  } else if @rates_on_arrival is none {
    @rates_on_arrival = @rates_to_keep(schedule.arrival, current_rates)
  }

  @schedule = schedule
}

// Returns the rates that it keeps if it's now marked as arrived on this date.
fn Consignment.rates_to_keep(self, arrival: Date, current: Map<Text, Rate>) -> Map<Text, Rate> {
  claim if @last_undone is some(undone) and undone.date == arrival {
    every currency: Text {
      result.get(currency) == (undone.rates.get(currency) else current.get(currency))
    }
  } else {
    result == current
  }

  undone = @last_undone else return current
  if undone.date != arrival { return current }

  var rates = copy current
  for currency, rate in undone.rates { rates[currency] = rate }

  rates
}
