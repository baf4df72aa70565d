// Plans, and how a switch divides the month between two of them.
import ./ledger { Allowance }
import ./units { Day, Mb, Price }

pub data Plan {
  mb: Mb,                // The allowance for a whole month.
  fee: Price,            // The price of a whole month.
  excess_per_gb: Price,  // A gigabyte is 1,000 MB, and a part of one is billed pro rata.
}

// `day` is the first day on the new plan.
pub data Switch { plan: Plan, day: Day }

// The plans that one member is on during a month of `days` days.
pub data Schedule { days: Day, plan: Plan, switch: Switch? = none }
  where if switch is some(next) { next.day <= days }

// Returns the old plan's allowance, and then the new plan's if there's a switch.
pub fn Schedule.allowances(self) -> List<Allowance> {
  claim result == @shares()
  claim result.size == if @switch is none { 1 } else { 2 }
  claim result[0].source == :old_plan and result[0].granted == 1
  claim every allowance in result { allowance.expires == @days }
  claim if @switch is none { result[0].mb == @plan.mb }
  claim if @switch is some(switch) {
    result[1].source == :new_plan and result[1].granted == switch.day
  }

  // Each plan gives its share of the month, to within a megabyte.
  claim if @switch is some(switch) {
    (result[0].mb * @days - @plan.mb * (switch.day - 1)).abs() < @days
      and (result[1].mb * @days - switch.plan.mb * (@days - switch.day + 1)).abs() < @days
  }

  // Rounding takes nothing from a member who switches to a plan of the same size.
  claim if @switch is some(switch) and switch.plan.mb == @plan.mb {
    result[0].mb + result[1].mb == @plan.mb
  }

  whole = Allowance { source: :old_plan, mb: @plan.mb, granted: 1, expires: @days }
  switch = @switch else return [whole]
  days_before = switch.day - 1
  old_mb = @plan.mb * days_before / @days
  new_mb = switch.plan.mb - switch.plan.mb * days_before / @days
  [
    Allowance { ..whole, mb: old_mb },
    Allowance { source: :new_plan, mb: new_mb, granted: switch.day, expires: @days },
  ]
}

pub fn Schedule.plan_on(self, day: Day) -> Plan {
  claim result == @in_force(day)

  if @switch is some(switch) and switch.day <= day { switch.plan } else { @plan }
}

pub fn Schedule.next_month(self) -> Plan {
  claim result == (@switch?.plan else @plan)

  @plan_on(@days)
}

// The rest of this file defines the terms that the claims use.

// The old plan's share is rounded down. The new plan's is rounded up, and granted on its first day.
pub spec fn Schedule.shares(self) -> [Allowance] {
  switch =
    @switch else return [Allowance { source: :old_plan, mb: @plan.mb, granted: 1, expires: @days }]
  old_mb = (@plan.mb * (switch.day - 1)).floor_div(@days)
  new_mb = (switch.plan.mb * (@days - switch.day + 1)).ceil_div(@days)
  [
    Allowance { source: :old_plan, mb: old_mb, granted: 1, expires: @days },
    Allowance { source: :new_plan, mb: new_mb, granted: switch.day, expires: @days },
  ]
}

pub spec fn Schedule.in_force(self, day: Int) -> Plan {
  switch = @switch else return @plan
  if day < switch.day { @plan } else { switch.plan }
}
