// The form's own cause codes, and which of them each question offers.
import ./plan { Job }

pub table Category | title: Str {
  inbound          | "Inbound flight"
  passengers       | "Passengers"
  ramp             | "Ramp and bags"
  cabin            | "Cabin services"
  fuel             | "Fuel"
  technical        | "Technical"
  operations       | "Operations"
  airport          | "Airport"
  other            | "Other"
}

pub table Cause      | code: Str | category: Category | title: Str {
  late_from_origin   | "I1"      | :inbound           | "Left the previous airport late"
  weather_en_route   | "I2"      | :inbound           | "Weather on the way in"
  held_in_the_air    | "I3"      | :inbound           | "Held in the air before landing"
  late_connection    | "I4"      | :inbound           | "Connecting flight was late"
  missing_passenger  | "P1"      | :passengers        | "Search for a missing passenger"
  cabin_bags         | "P2"      | :passengers        | "Too many cabin bags"
  assistance         | "P3"      | :passengers        | "Wait for wheelchair assistance"
  gate_unstaffed     | "P4"      | :passengers        | "Gate staff were not ready"
  loaders_elsewhere  | "R1"      | :ramp              | "Loaders were on another flight"
  too_few_loaders    | "R2"      | :ramp              | "Too few loaders"
  belt_loader        | "R3"      | :ramp              | "Belt loader broke down"
  held_for_luggage   | "R4"      | :ramp              | "Hold kept open for connecting luggage"
  bag_offloaded      | "R5"      | :ramp              | "A bag had to be taken off"
  sorter             | "R6"      | :ramp              | "Baggage sorter jammed"
  no_tug             | "R7"      | :ramp              | "No tug at the stand"
  cleaners_elsewhere | "C1"      | :cabin             | "Cleaners were on another flight"
  deep_clean         | "C2"      | :cabin             | "Cabin needed a deep clean"
  too_few_cleaners   | "C3"      | :cabin             | "Too few cleaners"
  catering_truck     | "C4"      | :cabin             | "Catering truck came late"
  wrong_meals        | "C5"      | :cabin             | "Wrong or missing meals"
  fuel_truck         | "F1"      | :fuel              | "Fuel truck came late"
  extra_fuel         | "F2"      | :fuel              | "Captain asked for more fuel"
  pump_fault         | "F3"      | :fuel              | "Fuel pump fault"
  engineer_elsewhere | "T1"      | :technical         | "Engineer was on another flight"
  defect             | "T2"      | :technical         | "A defect had to be repaired"
  spare_part         | "T3"      | :technical         | "Wait for a spare part"
  crew_transport     | "D1"      | :operations        | "Crew transport was late"
  crew_replaced      | "D2"      | :operations        | "A crew member was replaced"
  load_changed       | "D3"      | :operations        | "Late change to the load"
  system_down        | "D4"      | :operations        | "Computer system was down"
  no_clearance       | "A1"      | :airport           | "No clearance from the tower"
  stand_blocked      | "A2"      | :airport           | "Stand or taxiway was blocked"
  jet_bridge         | "A3"      | :airport           | "Jet bridge fault"
  ramp_closed        | "A4"      | :airport           | "Ramp closed for weather"
  security           | "A5"      | :airport           | "Held at security"
  other              | "X1"      | :other             | "Another reason"
}

// Why a job might start late with nothing to wait for, or why something might arrive late.
pub fn of_lateness(job: Job) -> List<Cause> {
  match job {
    :pushback => [:no_tug, :no_clearance, :stand_blocked, :jet_bridge, :ramp_closed, :other]
    :loadsheet => [:load_changed, :system_down, :other]
    :boarding => [:gate_unstaffed, :assistance, :jet_bridge, :system_down, :other]
    :bags | :unloading => [:loaders_elsewhere, :belt_loader, :ramp_closed, :other]
    :inspection => [:engineer_elsewhere, :ramp_closed, :other]
    :cleaning => [:cleaners_elsewhere, :security, :other]
    :catering => [:catering_truck, :security, :ramp_closed, :other]
    :fueling => [:fuel_truck, :pump_fault, :ramp_closed, :other]
    :deboarding => [:jet_bridge, :gate_unstaffed, :other]
    :loaders => [:loaders_elsewhere, :too_few_loaders, :ramp_closed, :other]
    :connecting_luggage => [:late_connection, :sorter, :security, :other]
    :crew => [:crew_transport, :crew_replaced, :late_connection, :security, :other]
    :inbound => [:late_from_origin, :weather_en_route, :held_in_the_air, :stand_blocked, :other]
  }
}

// Why a job might take longer than planned.
pub fn of_overrun(job: Job) -> List<Cause> {
  match job {
    :loadsheet => [:load_changed, :system_down, :other]
    :boarding => [:missing_passenger, :cabin_bags, :assistance, :late_connection, :other]
    :bags => [:too_few_loaders, :held_for_luggage, :belt_loader, :bag_offloaded, :other]
    :inspection => [:defect, :spare_part, :other]
    :cleaning => [:deep_clean, :too_few_cleaners, :other]
    :catering => [:wrong_meals, :ramp_closed, :other]
    :fueling => [:extra_fuel, :pump_fault, :ramp_closed, :other]
    :unloading => [:too_few_loaders, :belt_loader, :ramp_closed, :other]
    :deboarding => [:assistance, :jet_bridge, :other]
    :pushback | :loaders | :connecting_luggage | :crew | :inbound => []
  }
}

// Why a job that has stopped might be kept waiting for this one.
pub fn of_wait(awaited: Job) -> List<Cause> {
  slow = of_overrun(awaited)
  of_lateness(awaited).filter(cause => not slow.has(cause)) + slow
}

expect Set.of(Cause.all.map(cause => cause.code)).size == Cause.all.size

test "every cause is offered somewhere" {
  for cause in Cause.all {
    expect Job.all.any(job => of_lateness(job).has(cause) or of_overrun(job).has(cause))
  }
}
