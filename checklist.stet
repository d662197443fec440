// Ticks off steps as they're put in order, and says which could come next. Filling and listing each
// keep one, and differ in how they choose among those steps.

import ./job { Job }

pub type Checklist {
  is_done: List<Bool>,
  // For each step, how many of its needs are known to be done, counting from the first. That way a
  // need is only gone past once, however often the step is asked about.
  needs_met: List<Size>,
}

pub fn Checklist.new(job: Job) -> Checklist {
  claim result.agrees_with(job, [])

  count = job.step_count()
  Checklist { is_done: List.filled(count, false), needs_met: List.filled(count, Size(0)) }
}

pub fn Checklist.tick(edit self, step: Size) { @is_done[step] = true }

// Whether a step is still to be done, and all that it needs has been.
pub fn Checklist.is_ready(edit self, job: Job, step: Size) -> Bool {
  proved require @is_sound(job) and step < job.times.size
  claim @is_sound(job) and @is_done == old @is_done
  claim result == (not @is_done[step] and every need in job.needs[step] { @is_done[need] })

  needs = job.needs[step]
  var met = @needs_met[step]
  while met < needs.size and @is_done[needs[met]] { met += 1 }
  @needs_met[step] = met
  met == needs.size and not @is_done[step]
}

// Whether just these steps have been ticked off.
pub spec fn Checklist.agrees_with(self, job: Job, done: [Size]) -> Bool {
  @is_sound(job) and every step, is_done in @is_done { is_done == done.has(step) }
}

pub spec fn Checklist.is_sound(self, job: Job) -> Bool {
  @is_done.size == job.times.size
    and @needs_met.size == job.times.size
    and every step, met in @needs_met {
      met <= job.needs[step].size and every at in 0..met { @is_done[job.needs[step][at]] }
    }
}

// Whether the step isn't among those that are done, and all that it needs is.
pub spec fn can_follow(step: Size, done: [Size], job: Job) -> Bool {
  step < job.times.size and not done.has(step) and every need in job.needs[step] { done.has(need) }
}
