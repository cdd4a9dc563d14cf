part of walks

proof fn verdict_walks_were_offered(
  verdict: Verdict,
  seeker: Seeker,
  route: Route,
  posting: Posting,
) {
  require verdict.takes_right_route(seeker, route, posting)

  claim if verdict is :fit(fit) {
    are_offered(fit.plan, route, never_works(seeker, route, posting))
  }

  if verdict is :fit(fit) {
    would_clash = never_works(seeker, route, posting)
    taken = if would_clash { route.without_slow_buses() } else { route }
    plan_walks_were_offered(
      fit.plan,
      Placement(seeker, taken, posting.rota, fit.plan.start),
      route,
      would_clash,
    )
  }
}

proof fn plan_walks_were_offered(
  plan: Plan,
  placement: Placement,
  route: Route,
  would_clash: Bool,
) {
  require plan.is_safe(placement)
  require placement.route == if would_clash { route.without_slow_buses() } else { route }

  claim are_offered(plan, route, would_clash)

  only_slow_buses_are_left_out(route.there, :to_work)
  only_slow_buses_are_left_out(route.back, :home)
}

proof fn only_slow_buses_are_left_out(leg: Leg, direction: Direction) {
  claim every at: MinuteOfWeek {
    if leg.without_slow_buses().quickest(direction, at) is none
        and leg.quickest(direction, at) is some(minutes) {
      leg.walk() is some(on_foot) and on_foot < minutes
    }
  }
}

proof fn safe_plan_has_harmless_walks(plan: Plan, placement: Placement) {
  claim if plan.is_safe(placement) { are_harmless(plan.walks(), plan, placement.seeker) }
}
