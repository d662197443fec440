// Why keeping the caller's order changes nothing else of a crew's line.

part of crew

pub proof fn keeping_order_only_relists(steps: [Step], crew: Int) {
  claim if plan(steps, crew, false) returns usual and plan(steps, crew, true) returns kept {
    kept.line.differs_only_in_listing(usual.line)
  }

  if plan(steps, crew, false) returns usual
      and plan(steps, crew, true) returns kept
      and Job.new(steps, Int.max_value()) returns job
      and bound.pace_floor(job.times, crew) is some(floor) {
    holds_all_work(job, crew, floor - 1)

    // The two lines show the layout that the same search found.
    if find_line(job, size_of(job), crew, floor) returns layout {
      prove describes(usual.line, steps, layout)
      prove describes(kept.line, steps, layout)
      describe_alike(kept.line, usual.line, steps, layout)
    }
  }
}

spec fn describes(shown: Line, steps: [Step], layout: Layout) -> Bool {
  line.shows(shown.stations, steps, layout)
    and (every index, station in shown.stations { station.load == layout.loads[index] })
    and shown.has_true_figures(layout.loads.max() else 0)
}

proof fn describe_alike(one: Line, other: Line, steps: [Step], layout: Layout) {
  require describes(one, steps, layout),
    describes(other, steps, layout),
    one.lower_bound == other.lower_bound
  claim one.differs_only_in_listing(other)
}
