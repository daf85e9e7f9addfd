// Returns a consignment that has just reached this schedule. As on the server, it starts open and
// is then rescheduled, since that's how one that has arrived comes to keep the current rates.
pub fn consignment_with(schedule: Schedule, current_rates: Map<Text, Rate>) -> Consignment {
  var consignment = Consignment { schedule: Schedule { ..schedule, stage: :open } }
  consignment.reschedule(schedule, current_rates)
  consignment
}
