// Plans a sandwich counter that has to finish an order every minute, and then the fastest one for a
// crew of five. It draws each station's load.
import stations { Line, Step }

const cycle_seconds = 60

fn sandwich_steps() -> List<Step> {
  [
    Step { name: "slice bread", time: 15 },
    Step { name: "toast", time: 30, after: ["slice bread"] },
    Step { name: "trim chicken", time: 20, apart_from: ["wash salad", "chop salad", "assemble"] },
    Step { name: "grill", time: 35, after: ["trim chicken"] },
    Step { name: "wash salad", time: 10 },
    Step { name: "chop salad", time: 15, after: ["wash salad"] },
    Step { name: "mix sauce", time: 5 },
    Step { name: "assemble", time: 25, after: ["toast", "grill", "chop salad", "mix sauce"] },
    Step { name: "wrap", time: 10, after: ["assemble"] },
    Step { name: "take payment", time: 10, after: ["wrap"] },
  ]
}

fn print_line(title: Str, line: Line) {
  Console.print("{title}: the slowest station takes {line.pace()} s, total idle {line.idle_time} s")
  for index, station in line.stations {
    bar = "#".repeat(station.load / 5).pad_end(cycle_seconds / 5, '.')
    names = station.steps.map(step => step.name).join(", ")
    note = if line.pace_setter == index { " (sets the pace)" } else { "" }
    Console.print("  {index + 1} {bar} {station.load} s  {names}{note}")
  }
}

fn main() {
  steps = sandwich_steps()
  print_line("Filled", stations.balance(steps, cycle_seconds, should_smooth: false))
  line = stations.balance(steps, cycle_seconds)
  print_line("Smoothed", line)
  Console.print("No line can do it with fewer than {line.lower_bound} stations.")

  staffed = stations.balance_for_crew(steps, crew: 5)
  print_line("A crew of 5", staffed.line)
  Console.print("No line for them can beat {staffed.floor} s. Spare crew: {staffed.spare_crew}.")
}
