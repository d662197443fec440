// Measures how near the best the lines for larger jobs come, for README.md. It takes about ten
// minutes.
import random
import stations { CrewProblem, Step }

// How much slower each line was than the best, in percent.
fn report(label: Str, gaps: [F64]) {
  mean = gaps.sum() / F64(gaps.size)
  worst = gaps.max_by(gap => gap) else 0.0
  best_count = gaps.count(gap => gap == 0.0)
  Console.print(
    "{label}: {best_count} of {gaps.size} were the best, mean {mean.to_fixed(2)}%, worst {worst.to_fixed(2)}%"
  )
}

fn gap(pace: Int, best: Int) -> F64 { 100.0 * F64(pace - best) / F64(best) }

// Each step comes after up to two earlier ones.
fn linked(times: [Int], edit rng: random.Rng) -> List<Step> {
  var steps = List<Step>()
  for number, time in times {
    after = List.filled_by(min(rng.below(3), number), _ => "{rng.below(number)}")
    steps.push(Step { name: "{number}", time, after })
  }

  rng.shuffle(edit steps)
  steps
}

// A loose checkpoint makes a job of 20 steps a larger one, and leaves its best pace as it was.
// It's none if no line was found. Jobs that have no line at all are drawn again.
fn gap_at_21_steps(pair_count: Int, edit rng: random.Rng) -> F64? {
  loop {
    var steps = linked(List.filled_by(20, _ => 1 + rng.below(100)), edit rng)
    for at in 0..pair_count {
      steps[at].apart_from = [steps[at + 1 + rng.below(19 - at)].name]
    }

    crew = 3 + rng.below(5)
    best = stations.balance_for_crew(steps, crew) catch CrewProblem.no_line_exists(_) { continue }
    steps.push(Step { name: "sign", time: 0 })
    larger = stations.balance_for_crew(steps, crew) catch CrewProblem.no_line_found(_) {
      return none
    }

    return gap(larger.line.pace(), best.line.pace())
  }
}

// The steps are cut from a line whose stations are all full, so that line is the best.
fn gap_when_cut(crew: Int, per_station: Int, edit rng: random.Rng) -> F64 {
  pace = 1000
  var times = List<Int>()
  for _ in 0..crew {
    cuts = (List.filled_by(per_station - 1, _ => rng.below(pace)) + [0, pace]).sorted()
    for at in 0..per_station { times.push(cuts[at + 1] - cuts[at]) }
  }

  gap(stations.balance_for_crew(linked(times, edit rng), crew).line.pace(), pace)
}

fn main() {
  var rng = random.new(1)
  for pair_count in [0, 10] {
    tries = List.filled_by(200, _ => gap_at_21_steps(pair_count, edit rng))
    refused = tries.count(each => each is none)
    report(
      "21 steps, {pair_count} pairs kept apart, {refused} refused",
      tries.filter_map(each => each),
    )
  }

  for (crew, per_station) in [(10, 3), (10, 10), (100, 10), (10, 1000), (2500, 4)] {
    gaps = List.filled_by(100, _ => gap_when_cut(crew, per_station, edit rng))
    report("{crew * per_station} steps, a crew of {crew}", gaps)
  }
}
