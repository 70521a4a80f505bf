// The terms that the meter's claims use, and what follows from those claims.
part of meter

spec fn shows_complete(operation_bits: u16) -> Bool { (operation_bits & 256) != 0 }

spec fn is_plan_for(plan: Plan, config: Config) -> Bool {
  plan.arms == config.arm.count
    and plan.triggers == config.trigger.count
    and plan.channels == config.scan_list
    and plan.samples == config.samples
}

// A script that sees "scan complete" has had, or can fetch, each reading of the plan and no other.
pub proof fn complete_means_each_reading_once(meter: Meter, place: Place) {
  require shows_complete(meter.status.register(:operation).condition)
  claim meter.scan.readings_at(place)
    == if scan.is_requested(meter.scan.plan, place) { 1 } else { 0 }
}
