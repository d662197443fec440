// Levels a stretch by packing its movable steps in order, under the lowest ceiling that holds them
// all. That costs more than pouring, but still works when a station only has room for a few steps,
// or when steps that are kept apart hold each other in place.
//
// A plan only guides the steps, so it can't break a rule.

import ./draft { Draft }
import ./job { Job }
import ./layout { Layout, is_beyond }
import ./stretch { Stretch, carry }

// A step that's to be packed, and the first and the last station that it could reach.
type Item { step: Size, earliest: Size, latest: Size }

// Works on one stretch at a time. A step of any other stretch has an aim outside it.
pub type Packer { aims: List<Size>, stretch: Stretch = Stretch { first: 0, end: 0 } }

pub fn Packer.new(layout: Layout) -> Packer { Packer { aims: layout.station_of } }

// Plans where these steps should go, and carries them there as far as the rules allow. They're in
// the layout's order. This may leave a station empty.
pub fn Packer.pack(edit self, job: Job, edit draft: Draft, stretch: Stretch, steps: [Size]) {
  proved require @is_for(job) and draft.is_sound(job)
  proved require stretch.can_rearrange(job, draft.layout, steps)
  claim @is_for(job) and draft.is_sound(job)
  claim stretch.is_rearranged(job, old draft.layout, draft.layout, steps)

  @plan(job, draft.layout, stretch, steps)
  @follow_plan(job, edit draft, steps.reversed(), goes_down: true)
  @follow_plan(job, edit draft, steps, goes_down: false)
}

// Carries each step toward its aim, if that lies the given way.
fn Packer.follow_plan(self, job: Job, edit draft: Draft, steps: [Size], goes_down: Bool) {
  proved require draft.is_sound(job) and @stretch.can_rearrange(job, draft.layout, steps)
  proved require @stretch.holds(steps, @aims)
  claim draft.is_sound(job) and @stretch.is_rearranged(job, old draft.layout, draft.layout, steps)

  slowest =
    draft.layout.loads[@stretch.first..@stretch.end].max() else panic("a stretch has a station")
  for step in steps {
    invariant draft.is_sound(job)
      and @stretch.is_rearranged(job, old draft.layout, draft.layout, steps)

    draft.refresh_window(job, step)
    time = job.times[step]
    if time > 0 and is_beyond(@aims[step], draft.layout.station_of[step], goes_down) {
      carry(job, edit draft, step, @aims[step], max_load: slowest - time)
    }
  }
}

// Sets the aims of these steps, which are in the stretch, in order.
fn Packer.plan(edit self, job: Job, layout: Layout, stretch: Stretch, steps: [Size]) {
  proved require @is_for(job) and layout.station_of.size == job.times.size
  proved require stretch.fits(layout) and stretch.holds(steps, layout.station_of)
  proved require every load in layout.loads { load >= 0 }
  claim @is_for(job) and @stretch == stretch and stretch.holds(steps, @aims)

  @stretch = stretch
  Stretch { first, end } = stretch
  earliest = @push_all(job, layout, steps, goes_down: false)
  latest = @push_all(job, layout, steps.reversed(), goes_down: true).reversed()

  // A step that can't cross half the stretch stays as it is, and is left for a shorter one.
  var items = List<Item>(), fixed = layout.loads[first..end].map(load => i128(load))
  for at, step in steps {
    invariant every load in fixed { -at * Int.max_value() <= load <= Int.max_value() }

    if job.times[step] == 0 or 2 * (latest[at] - earliest[at]) < end - first { continue }
    items.push(Item { step, earliest: earliest[at], latest: latest[at] })
    fixed[layout.station_of[step] - first] -= job.times[step]
  }

  if items.is_empty() { return }

  // This looks for the least room, in all the stations together, that holds the items.
  slowest = layout.loads[first..end].max() else panic("a stretch has a station")
  var too_little = i128(0), enough = i128(slowest) * fixed.size
  while enough - too_little > 1 {
    invariant 0 <= too_little <= enough <= i128(slowest) * fixed.size
    invariant every step in steps {
      first <= @aims[step] < end or any item in items { item.step == step }
    }

    decreases enough - too_little

    room = (too_little + enough) / 2
    if @aim_within(job, items, fixed, room) { enough = room } else { too_little = room }
  }

  if not @aim_within(job, items, fixed, enough) { @put_back(layout, steps) }
}

// Returns how far each step would get if all went one way in turn, whatever that did to the loads.
fn Packer.push_all(
  edit self,
  job: Job,
  layout: Layout,
  steps: [Size],
  goes_down: Bool,
) -> List<Size> {
  proved require @fits(job) and layout.station_of.size == job.times.size
  proved require @stretch.holds(steps, layout.station_of)
  claim @fits(job) and @stretch.holds(steps, @aims) and result.size == steps.size

  var barred = List<Size?>.filled(@stretch.end - @stretch.first, none)
  for step in steps {
    var station = if goes_down { @stretch.end - 1 } else { @stretch.first }
    for next in job.links_ahead(step, goes_down) {
      if is_beyond(station, @aims[next], goes_down) { station = @aims[next] }
    }

    @mark_clashes(job, step, edit barred)
    while is_beyond(station, layout.station_of[step], goes_down)
        and barred[station - @stretch.first] == step {
      decreases (station - layout.station_of[step]).abs()

      station += if goes_down { -1 } else { 1 }
    }

    @aims[step] = station
  }

  reached = steps.map(step => @aims[step])
  @put_back(layout, steps)
  reached
}

// Packs the items from the last station back, and returns whether they all fit. The room is shared
// out evenly, and the last stations get what's left over, since that's where swaps would take it.
fn Packer.aim_within(edit self, job: Job, items: [Item], fixed: [i128], room: i128) -> Bool {
  proved require @fits(job) and every item in items { item.step < job.times.size }
  proved require fixed.size == @stretch.end - @stretch.first and 0 <= room <= 1 << 120
  proved require every load in fixed { -(1 << 120) <= load <= 1 << 120 }
  claim @fits(job)
  claim every step, aim in @aims {
    if any item in items { item.step == step } {
      not result or @stretch.first <= aim < @stretch.end
    } else {
      aim == (old @aims)[step]
    }
  }

  // Until it's packed, an item is outside the stretch, where it clashes with nothing.
  for item in items { @aims[item.step] = @stretch.end }

  ceiling = room / fixed.size
  first_higher = fixed.size - room % fixed.size
  var barred = List<Size?>.filled(fixed.size, none), at = fixed.size, spare = i128(0)
  for item in reverse items {
    time = job.times[item.step]
    @mark_clashes(job, item.step, edit barred)
    while at == fixed.size
        or @stretch.first + at > item.latest
        or time > spare
        or barred[at] == item.step {
      if at == 0 { return false }
      at -= 1
      spare = ceiling + Int(at >= first_higher) - fixed[at]
    }

    if @stretch.first + at < item.earliest { return false }
    @aims[item.step] = @stretch.first + at
    spare -= time
  }

  true
}

// Writes the step at each of the stretch's stations where it would clash.
fn Packer.mark_clashes(self, job: Job, step: Size, edit barred: [Size?]) {
  for other in job.clashes[step] {
    if @stretch.first <= @aims[other] < @stretch.end {
      barred[@aims[other] - @stretch.first] = step
    }
  }
}

fn Packer.put_back(edit self, layout: Layout, steps: [Size]) {
  for step in steps { @aims[step] = layout.station_of[step] }
}

pub spec fn Packer.is_for(self, job: Job) -> Bool { @aims.size == job.times.size }

spec fn Packer.fits(self, job: Job) -> Bool { @is_for(job) and @stretch.first < @stretch.end }
