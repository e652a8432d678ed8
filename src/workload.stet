// The fewest rematches that can finish a game, if the player knows who is second and third and
// every result goes her way.
//
// Each of the others has to lose to someone outside the top three, except for the true fourth. A
// rematch can see to that at any time, since any two may meet. A witness can do it for four at
// once, but only while they contend. And if witnesses alone settle a place, their runner-up has
// lost only to its winner, and so contends again for the next.
import ./witnesses { max_picks }

// The second and the third aren't counted. Each of the others counts toward the first place that
// she would contend for, if any.
pub data Workload {
  for_second: Size,
  for_third: Size,
  for_fourth: Size,
  // The second has yet to beat the third.
  are_leaders_level: Bool,
}

// How many witnesses are asked about each place.
pub data Plan { for_second: Size, for_third: Size, for_fourth: Size }

pub spec fn Plan.witnesses(self) -> Int { @for_second + @for_third + @for_fourth }

pub spec fn Workload.is_too_much(self, rematches: Int, witnesses: Int) -> Bool {
  every plan: Plan {
    if plan.witnesses() == witnesses { @rematches_needed(plan) > rematches }
  }
}

pub fn Workload.can_be_done(self, rematches: Size, witnesses: Size) -> Bool {
  claim result == not @is_too_much(rematches, witnesses)

  for for_second in 0..witnesses + 1 {
    invariant every plan: Plan {
      if plan.witnesses() == witnesses and plan.for_second < for_second {
        @rematches_needed(plan) > rematches
      }
    }

    for for_third in 0..witnesses - for_second + 1 {
      invariant every plan: Plan {
        if plan.witnesses() == witnesses
            and plan.for_second == for_second
            and plan.for_third < for_third {
          @rematches_needed(plan) > rematches
        }
      }

      plan = Plan { for_second, for_third, for_fourth: witnesses - for_second - for_third }
      if @rematches_needed(plan) <= rematches { return true }
    }
  }

  false
}

pub fn Workload.rematches_needed(self, plan: Plan) -> Int {
  for_others = @rematches_for_others(plan)
  if not @are_leaders_level { return for_others }

  // The leaders can head a testimony about others, but then the next in it contends for fourth.
  with_others = left_over(@for_second + 1, plan.for_second)
    + rematches_after_second(@for_third, @for_fourth + 1, plan)

  // Or they can have a rematch, or a witness to themselves.
  fewest = min(with_others, for_others + 1)
  if plan.for_second == 0 { return fewest }
  min(fewest, @rematches_for_others(Plan { ..plan, for_second: plan.for_second - 1 }))
}

fn Workload.rematches_for_others(self, plan: Plan) -> Int {
  for_third = @for_third + runners_up(@for_second, plan.for_second)
  left_over(@for_second, plan.for_second) + rematches_after_second(for_third, @for_fourth, plan)
}

fn rematches_after_second(for_third: Int, for_fourth: Int, plan: Plan) -> Int {
  all_but_the_fourth = for_fourth + runners_up(for_third, plan.for_third) - 1
  left_over(for_third, plan.for_third) + left_over(all_but_the_fourth, plan.for_fourth)
}

// How many of these rivals the witnesses can't rule out.
fn left_over(rivals: Int, witnesses: Int) -> Int { max(rivals - (max_picks - 1) * witnesses, 0) }

// One of them contends again, unless a rematch is spent on her anyway.
fn runners_up(rivals: Int, witnesses: Int) -> Int {
  if rivals > 0 and left_over(rivals, witnesses) == 0 { 1 } else { 0 }
}
