// The press is the slowest machine.
fn sample() -> Line {
  describe(
    [
      Station { name: "saw", pace: 20_000 },
      Station { name: "drill", pace: 30_000 },
      Station { name: "press", pace: 60_000 },
      Station { name: "paint", pace: 30_000 },
    ],
    [
      BinDescription { count: 6, capacity: 10 },
      BinDescription { count: 4, capacity: 20 },
      BinDescription { count: 5, capacity: 8 },
    ],
  )
}

fn counts(line: Line) -> List<Int> { line.bins.map(bin => bin.count()) }

test "a running line fills up before its slowest machine, and empties after it" {
  running = [false; 4]
  expect counts(sample().after(running, 0)) == [6, 4, 5]
  expect counts(sample().after(running, 180_000)) == [9, 7, 2]
  expect counts(sample().after(running, Int.max_value())) == [10, 20, 0]
}

test "a stoppage drains the bins after it, and then the line stands still" {
  drill_is_stopped = [false, true, false, false]
  expect counts(sample().after(drill_is_stopped, 60_000)) == [9, 3, 4]
  expect counts(sample().after(drill_is_stopped, 3_600_000)) == [10, 0, 0]
}

test "a count has to fit a bin that the station has" {
  var line = sample()
  line.recount(1, :input, 10)
  line.recount(1, :output, 0)
  expect counts(line) == [10, 0, 5]

  expect line.recount(1, :input, 11) fails :overfull
  expect line.recount(0, :input, 1) fails :no_bin
  expect line.recount(3, :output, 1) fails :no_bin
}

type Seconds = Int where 1 <= it <= 6
type Few = Int where 0 <= it <= 4
data Stage { pace: Seconds, is_stopped: Bool, count: Few, room: Few }

// A model that knows nothing of work or slack. Each second, every station tries to make its share
// of a part, and then stations give some back until no bin is below empty or above full. It counts
// in sixtieths of a part, which every pace divides.
fn sixtieths_after(stages: [Stage], seconds: Int) -> List<Int> {
  var stock = stages[1..].map(stage => 60 * stage.count)
  for _ in 0..seconds {
    var made = stages.map(stage => if stage.is_stopped { 0 } else { 60 / stage.pace })
    for _ in stages {
      for i, stage in stages[1..] {
        while stock[i] + made[i] - made[i + 1] < 0 { made[i + 1] -= 1 }
        while stock[i] + made[i] - made[i + 1] > 60 * (stage.count + stage.room) { made[i] -= 1 }
      }
    }

    for i in 0..stock.size { stock[i] += made[i] - made[i + 1] }
  }

  stock
}

test "a forecast agrees with stepping through each second" (first: Stage, rest: [Stage], time: u8) {
  stages = [first] + rest.first_items(6)
  line = describe(
    List.filled_by(stages.size, i => Station { name: Name("s{i}"), pace: 1000 * stages[i].pace }),
    stages[1..].map(each => BinDescription { count: each.count, capacity: each.count + each.room }),
  )

  forecast = line.after(stages.map(stage => stage.is_stopped), 1000 * Int(time))
  for i, sixtieths in sixtieths_after(stages, time) {
    // A forecast rounds to a whole millisecond of work.
    expect (60 * forecast.bins[i].stock - sixtieths * line.slowest_pace).abs() < 60
  }
}

fn minutes_to_harm(line: Line) -> List<Int> {
  List.filled_by(line.stations.size, i => line.time_to_harm(i) / 60_000)
}

test "a stoppage can last until the slowest machine runs out of parts, or of room" {
  expect minutes_to_harm(sample()) == [10, 4, 0, 3]
}

test "while the slowest machine is idle, other stoppages use up none of their time" {
  saw_and_paint_are_stopped = [true, false, false, true]
  expect minutes_to_harm(sample().after(saw_and_paint_are_stopped, 120_000)) == [8, 6, 0, 1]
  expect minutes_to_harm(sample().after(saw_and_paint_are_stopped, 3_600_000)) == [7, 7, 0, 0]
}

test "between two equally slow machines, the sooner harm counts" {
  (before, after, minutes) = each((9, 5, 1), (2, 5, 5))
  line = describe(
    [
      Station { name: "left", pace: 60_000 },
      Station { name: "middle", pace: 1000 },
      Station { name: "right", pace: 60_000 },
    ],
    [BinDescription { count: before, capacity: 10 }, BinDescription { count: after, capacity: 10 }],
  )
  expect minutes_to_harm(line) == [0, minutes, 0]
}
