// A consignment is the cargo that travels on one sailing, with boxes from many senders.
import error
import json { Json }
import time { Date }
import ./limits { Label }
import ./money { Rate }

// Boxes can be added, changed and taken out only while their consignment is open.
pub type Stage = open | sailed | arrived

// `arrival` is the date in the Philippines, which is an estimate until the ship has arrived.
pub data Schedule { name: Label, arrival: Date, stage: Stage = :open }
pub Schedule is Json

// The Philippines are at UTC+8 all year.
pub fn philippine_date(moment: Moment) -> Date { time.date(moment + 8h) }

// The fields of a schedule that the specialist gave in one request.
pub data ScheduleChange { name: Label? = none, arrival: Date? = none, stage: Stage? = none }
pub ScheduleChange is Json { null_is_none = false }

// A ship doesn't arrive on its estimate unless the specialist says so, since an overdue one's may
// be in the wrong year.
pub fn Schedule.changed_by(self, change: ScheduleChange) -> Schedule {
  claim fails == (@stage is not :arrived and change.stage == :arrived and change.arrival is none)
  claim if succeeds and @stage is not :arrived and result.stage is :arrived {
    change.arrival == result.arrival
  }

  stage = change.stage else @stage
  arrival = if stage is :arrived and @stage is not :arrived {
    error.check_field("arrival", change.arrival, "is needed to mark a consignment as arrived")
  } else {
    change.arrival else @arrival
  }

  Schedule { name: change.name else @name, arrival, stage }
}

pub data Consignment { schedule: Schedule, rates_on_arrival: Map<Text, Rate>? = none }

// The year isn't stored anywhere else, so a delay moves every shipment on board at once.
pub fn Consignment.year(self) -> Int { @schedule.arrival.year }

pub fn Consignment.is_open(self) -> Bool { @schedule.stage is :open }

pub fn Consignment.check_open(self) {
  if not @is_open() {
    fail error.conflict("That consignment has sailed.", code: "sailed")
  }
}

// Any stage may follow any other, so that the specialist can undo a mistake.
pub fn Consignment.reschedule(edit self, schedule: Schedule, current_rates: Map<Text, Rate>) {
  claim @schedule == schedule

  // It has rates of its own just while it has arrived, and they're those of the moment it did.
  claim (@rates_on_arrival is not none) == (schedule.stage is :arrived)
  claim if @rates_on_arrival is some(kept) { kept == (old @rates_on_arrival else current_rates) }

  @schedule = schedule
  if schedule.stage is not :arrived {
    @rates_on_arrival = none
  } else if @rates_on_arrival is none {
    @rates_on_arrival = current_rates
  }
}
