import ./samples { sample }

test "a step is ready once all that it needs is ticked off, and until it is itself" (seed: u64) {
  given = sample(seed, 30)
  job = Job.new(given.steps, given.cycle_time)
  var checklist = Checklist.new(job)
  for at, next in job.dependency_order {
    done = job.dependency_order[..at]
    for step, needs in job.needs {
      expected = not done.has(step) and needs.all(need => done.has(need))
      expect checklist.is_ready(job, step) == expected
    }

    checklist.tick(next)
  }
}
