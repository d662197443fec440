// Balances large jobs whose steps are kept apart, and checks that each takes seconds.
import stations { Line, Step }
import ./rules { keeps_the_rules }

const time_limit = 20s

// Steps are named by their numbers.
fn names(from: Int, to: Int) -> List<Text> { List.filled_by(to - from, at => "{from + at}") }

fn add(edit steps: List<Step>, time: Int, take after: List<Text>, take apart_from: List<Text>) {
  steps.push(Step { name: "{steps.size}", time, after, apart_from })
}

// The last step so far, unless the one that's being added is the first of its kind.
fn previous(steps: [Step], at: Int) -> List<Text> { names(steps.size - min(at, 1), steps.size) }

// A chain of steps of time 1, and long steps whose last few are kept apart from all of the chain.
fn two_groups(chain_size: Int, long_count: Int, time: Int, apart_count: Int) -> List<Step> {
  var steps = List<Step>()
  for at in 0..chain_size { add(edit steps, 1, previous(steps, at), []) }
  for _ in 0..long_count - apart_count { add(edit steps, time, [], []) }
  for _ in 0..apart_count { add(edit steps, time, [], names(0, chain_size)) }
  steps
}

// Prep, a sign-off after it all, and cooking that's kept apart from the sign-off.
fn sign_off(prep_count: Int) -> List<Step> {
  var steps = List<Step>()
  for _ in 0..prep_count { add(edit steps, 1, [], []) }
  add(edit steps, 0, names(0, prep_count), [])
  for at in 0..3 * prep_count {
    add(edit steps, 51 + at % 40, ["{at / 3}"], ["{prep_count}"])
  }

  steps
}

// Work, a milestone after it all, and then sign-offs that each need their own station.
fn row_of_sign_offs(work_count: Int, row_size: Int) -> List<Step> {
  var steps = List<Step>()
  for _ in 0..work_count { add(edit steps, 10, [], []) }
  add(edit steps, 0, names(0, work_count), [])
  for at in 0..row_size {
    add(edit steps, 0, names(work_count, work_count + 1) + previous(steps, at), previous(steps, at))
  }

  steps
}

// Two chains of ever longer steps. In the first, each is kept apart from the one before it.
fn neighbors(chain_size: Int) -> List<Step> {
  var steps = List<Step>()
  for at in 0..chain_size {
    add(edit steps, at + 1, previous(steps, at), previous(steps, at))
  }

  for at in 0..chain_size { add(edit steps, at + 1, previous(steps, at), []) }
  steps
}

type Request = cycle_time(Int) | crew(Int)
type Fault = too_slow | breaks_a_rule | wrong_figures

fn check(is_right: Bool) {
  if not is_right { fail Fault.wrong_figures }
}

// Returns the line, and a crew's floor.
fn plan(title: Str, steps: [Step], request: Request) -> (Line, Int?) {
  started = Clock.monotonic()
  var floor: Int? = none
  line = match request {
    :cycle_time(cycle_time) => stations.balance(steps, cycle_time)
    :crew(crew) => {
      staffed = stations.balance_for_crew(steps, crew)
      floor = staffed.floor
      staffed.line
    }
  }

  elapsed = Clock.monotonic() - started
  Console.print(
    "{title}, {steps.size} steps, {request}: {line.stations.size} stations, {elapsed.ms()} ms"
  )
  is_valid = match request {
    :cycle_time(cycle_time) => keeps_the_rules(line, steps, cycle_time)
    :crew(crew) => keeps_the_rules(line, steps, line.pace()) and line.stations.size <= crew
  }

  if not is_valid { fail Fault.breaks_a_rule }
  if elapsed > time_limit { fail Fault.too_slow }
  (line, floor)
}

fn check_two_groups() {
  (line, _) = plan("two groups", two_groups(3000, 1000, 60, 700), :cycle_time(100))
  check(line.stations.size == 1030)

  (staffed, floor) = plan("two groups", two_groups(8700, 1300, 6, 300), :crew(2100))
  check(floor == 8 and staffed.pace() <= 9)
}

fn check_sign_off() {
  (line, _) = plan("a sign-off", sign_off(10_000), :cycle_time(139))
  check(line.stations.size == 15_822)

  (staffed, floor) = plan("a sign-off", sign_off(15_000), :crew(24_000))
  check(floor == 133 and staffed.pace() <= 139)
}

fn check_row_of_sign_offs() {
  steps = row_of_sign_offs(2000, 2000)
  (line, _) = plan("a row of sign-offs", steps, :cycle_time(100))
  check(line.stations.size == 2199 and line.pace() == 100)
  check(line == stations.balance(steps, 100, should_smooth: false))

  (longer, _) = plan("a row of sign-offs", row_of_sign_offs(99_899, 100), :cycle_time(100))
  check(longer.stations.size == 10_089 and longer.pace() == 100)
}

fn check_neighbors() {
  (line, _) = plan("neighbors", neighbors(50_000), :cycle_time(30_000_000))
  first_chain = Set.of(names(0, 50_000))
  check(line.stations.size == 50_000)
  check(line.stations.all(station => station.steps.count(step => first_chain.has(step.name)) == 1))
}

fn main() {
  check_two_groups()
  check_sign_off()
  check_row_of_sign_offs()
  check_neighbors()
}
