part of plans

proof fn step_is_added(planner: Planner, steps: [Step], next: Step) {
  require have_true_figures(planner, steps)
  require next.outcome.figures() == planner.figures(sites_of(steps) + [next.site])
  claim have_true_figures(planner, steps + [next])
  claim sites_of(steps + [next]) == sites_of(steps) + [next.site]

  prove every i in 0..steps.size { (steps + [next])[..i + 1] == steps[..i + 1] }
  prove sites_of((steps + [next])[..steps.size + 1]) == sites_of(steps) + [next.site]
}
