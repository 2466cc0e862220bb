// How work flows along a line. `bins[i]` is filled by station i and emptied by station i + 1. The
// first station always has material, and the last always has somewhere to put its parts.
import ./bins { Bin }

// How much work station `to` can do while station `from` does none. That's the stock between them
// if `from` is upstream, and the room between them if it's downstream.
pub spec fn slack(bins: [Bin], from: Int, to: Int) -> Int {
  claim result >= 0
  decreases (to - from).abs()

  if 0 <= from < to <= bins.size {
    slack(bins, from, to - 1) + bins[to - 1].stock
  } else if 0 <= to < from <= bins.size {
    slack(bins, from, to + 1) + bins[to].room()
  } else {
    0
  }
}

// Returns every station's slack against this one.
pub fn slacks_from(bins: [Bin], from: Size) -> List<Int> {
  require from <= bins.size
  claim result.size == bins.size + 1
  claim every to in 0..result.size { result[to] == slack(bins, from, to) }

  var slacks = List.filled(bins.size + 1, 0)
  for to in from + 1..slacks.size { slacks[to] = slacks[to - 1] + bins[to - 1].stock }
  for to in reverse 0..from { slacks[to] = slacks[to + 1] + bins[to].room() }

  slacks
}

// No station takes more than its input bin had and was given, or overfills its output bin.
spec fn fits(bins: [Bin], done: [i128]) -> Bool {
  done.size == bins.size + 1
    and every i in 0..bins.size { -bins[i].stock <= done[i] - done[i + 1] <= bins[i].room() }
}

proof fn never_outruns(bins: [Bin], done: [i128], from: Int, to: Int) {
  require fits(bins, done), 0 <= from < done.size, 0 <= to < done.size
  claim done[to] <= done[from] + slack(bins, from, to)
  decreases (to - from).abs()

  if from < to { never_outruns(bins, done, from, to - 1) }
  if to < from { never_outruns(bins, done, from, to + 1) }
}

// Given how much work each station could do by itself, returns how much it does in the line.
pub fn work_done(bins: [Bin], unhindered: [i128]) -> List<i128> {
  proved require unhindered.size == bins.size + 1
  claim fits(bins, result)

  // A station never does more than its slack against another one allows, and it's only ever held
  // up by using all of some such slack.
  claim every i in 0..result.size {
    every j in 0..result.size { result[i] <= unhindered[j] + slack(bins, j, i) }
  }

  claim every i in 0..result.size {
    any j in 0..result.size { result[i] >= unhindered[j] + slack(bins, j, i) }
  }

  var done = copy unhindered

  // Starving spreads downstream.
  for i, bin in bins {
    // No station so far takes more than its input bin had and was given.
    invariant every k in 0..i { done[k + 1] <= done[k] + bins[k].stock }

    done[i + 1] = min(done[i + 1], done[i] + bin.stock)
  }

  // Blocking spreads upstream.
  for i, bin in reverse bins {
    invariant every k in 0..bins.size { done[k + 1] <= done[k] + bins[k].stock }
    invariant every k in i..bins.size { done[k] <= done[k + 1] + bins[k].room() }
    invariant every k in 0..done.size { done[k] <= unhindered[k] }

    done[i] = min(done[i], done[i + 1] + bin.room())
  }

  prove every i in 0..done.size {
    every j in 0..done.size { done[i] <= done[j] + slack(bins, j, i) }
  } by {
    never_outruns(bins, done, j, i)
  }

  done
}

// Returns the bins after the stations have done all the work that they can.
pub fn bins_after(bins: [Bin], unhindered: [i128]) -> List<Bin> {
  proved require unhindered.size == bins.size + 1
  claim result.size == bins.size

  // No part is made up or lost. A bin gains what one station did, and loses what the next did.
  spec done = work_done(bins, unhindered)
  claim every i in 0..bins.size {
    result[i].stock == bins[i].stock + done[i] - done[i + 1]
      and result[i].capacity == bins[i].capacity
      and result[i].work_per_part == bins[i].work_per_part
  }

  work = work_done(bins, unhindered)
  List.filled_by(bins.size, i => bins[i].plus(Int(work[i] - work[i + 1])))
}
