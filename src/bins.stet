// A bin of parts between two stations.
//
// Stock is measured in *work*, which is milliseconds of the slowest machine's time. If that machine
// takes 45 s over a part, then a part is 45,000. So a forecast needn't round to whole parts, and a
// bin's stock is exactly how long it can feed the slowest machine.
import server/store

pub type Parts = Int where 0 <= it <= 1_000_000
pub type Pace = Int where 1 <= it <= 86_400_000  // The milliseconds that one part takes.
pub type Work = Int where 0 <= it <= 1_000_000 * 86_400_000

pub type Bin {
  pub readonly capacity: Parts,
  pub readonly work_per_part: Pace,
  pub readonly stock: Work,
}
  // A bin is never below empty or above full.
  claim 0 <= @stock <= @capacity * @work_per_part

pub Bin is store.Row

// Whether it has exactly this many parts, with nothing rounded.
pub spec fn Bin.holds(self, count: Int) -> Bool { @stock == count * @work_per_part }

// Returns none if the bin can't hold that many.
pub fn Bin.holding(count: Parts, capacity: Parts, work_per_part: Pace) -> Bin? {
  claim (result is none) == (count > capacity)
  claim if result is some(bin) {
    bin.holds(count)
      and bin.count() == count
      and bin.capacity == capacity
      and bin.work_per_part == work_per_part
  }

  if count > capacity { return none }
  Bin { capacity, work_per_part, stock: count * work_per_part }
}

pub fn Bin.room(self) -> Work {
  // The claims about blocking all rely on this.
  claim Bin { ..self, stock: @stock + result }.holds(@capacity)

  @capacity * @work_per_part - @stock
}

// The number of parts, to the nearest one.
pub fn Bin.count(self) -> Int {
  claim 0 <= result <= @capacity
  claim 2 * (result * @work_per_part - @stock).abs() <= @work_per_part

  (@stock + @work_per_part / 2) / @work_per_part
}

// Returns the bin after it has gained this much work, or lost it if that's negative.
pub fn Bin.plus(self, gain: Int) -> Bin {
  proved require -@stock <= gain <= @room()
  claim result.stock == @stock + gain
  claim result.capacity == @capacity and result.work_per_part == @work_per_part

  Bin { ..self, stock: @stock + gain }
}
