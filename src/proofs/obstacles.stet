// Why the counting of spare voices is right. Each breath that's due is matched with one in a plan.
part of obstacles

spec fn Due.start_in(self, plan: Plan) -> Int {
  starts = plan.breaths.get(@singer) else return 0
  starts.get(@number) else 0
}

spec fn Due.is_under_way(self, plan: Plan, moment: Int) -> Bool {
  @start_in(plan) <= moment < @start_in(plan) + @length
}

spec fn under_way(breaths: [Due], plan: Plan, moment: Int) -> Int {
  breaths.count(due => due.is_under_way(plan, moment))
}

spec fn are_on_time(breaths: [Due], plan: Plan) -> Bool {
  every due in breaths { due.start_in(plan) + due.length <= due.by }
}

spec fn keeps_to(choir: Choir, plan: Plan, member: Size, bounds: Bounds) -> Bool {
  member < min(choir.singers.size, plan.breaths.size)
    and bounds.allows(plan.breaths[member])
    and every at in 1..plan.breaths[member].size {
      plan.breaths[member][at - 1] + choir.singers[member].breath <= plan.breaths[member][at]
    }
}

// The plan takes each of these breaths on time, and at most `spare` of them at once before `by`.
spec fn are_taken(breaths: [Due], plan: Plan, spare: Int, by: Int) -> Bool {
  are_on_time(breaths, plan) and every moment in 0..by { under_way(breaths, plan, moment) <= spare }
}

// Cut the phrase into units, and look at the last moment of each. A breath of n units is under way
// at n of those moments, wherever it starts. This is how many of the first `units` it has met.
spec fn Due.units_met(self, plan: Plan, unit: Int, units: Int) -> Int {
  require unit > 0

  max(0, min(units - @start_in(plan) / unit, @length / unit))
}

proof fn meets_next_unit(due: Due, plan: Plan, unit: Int, units: Int) {
  require unit > 0, due.length % unit == 0
  claim due.units_met(plan, unit, units + 1)
    <= due.units_met(plan, unit, units) + Int(due.is_under_way(plan, units * unit + unit - 1))
}

proof fn all_meet_next_unit(breaths: [Due], plan: Plan, unit: Int, units: Int) {
  require unit > 0, every due in breaths { due.length % unit == 0 }
  claim breaths.sum(due => due.units_met(plan, unit, units + 1))
    <= breaths.sum(due => due.units_met(plan, unit, units))
      + under_way(breaths, plan, units * unit + unit - 1)

  if breaths.last() is some(last) {
    meets_next_unit(last, plan, unit, units)
    all_meet_next_unit(breaths[..breaths.size - 1], plan, unit, units)
  }
}

proof fn units_are_shared(breaths: [Due], plan: Plan, spare: Int, unit: Int, units: Int) {
  require unit > 0, units >= 0, every due in breaths { due.length % unit == 0 }
  require every moment in 0..units * unit { under_way(breaths, plan, moment) <= spare }
  decreases units
  claim breaths.sum(due => due.units_met(plan, unit, units)) <= spare * units

  if units > 0 {
    units_are_shared(breaths, plan, spare, unit, units - 1)
    all_meet_next_unit(breaths, plan, unit, units - 1)
  }
}

proof fn breaths_fit_in_whole_units(breaths: [Due], plan: Plan, spare: Int, unit: Int, by: Ticks) {
  require unit > 0, are_taken(breaths, plan, spare, by)
  require every due in breaths { due.length % unit == 0 and due.by <= by }
  claim breaths.sum(due => due.length) <= spare * (by - by % unit)

  units_are_shared(breaths, plan, spare, unit, by / unit)

  sum_scaled(breaths, unit, due => due.units_met(plan, unit, by / unit), due => due.length)
}

proof fn first_breaths_are_taken(
  breaths: [Due],
  sorted: [Due],
  count: Int,
  plan: Plan,
  spare: Int,
  by: Int,
) {
  require are_taken(breaths, plan, spare, by),
    is_permutation(sorted, breaths),
    0 <= count <= sorted.size
  claim are_taken(sorted[..count], plan, spare, by)
}
