import ./timeline { Blocks, Capacity, Priority, Recorder }

// A fill level, as an exact fraction, so that recorders of different sizes can be compared.
pub data Fill { blocks: Blocks, capacity: Capacity } where blocks <= capacity

pub const empty = Fill { blocks: 0, capacity: 1 }
pub const full = Fill { blocks: 1, capacity: 1 }

pub fn Fill.is_below(self, other: Fill) -> Bool {
  i128(@blocks) * other.capacity < i128(other.blocks) * @capacity
}

pub spec fn Fill.is_at_least(self, blocks: Int, capacity: Int) -> Bool {
  @blocks * capacity >= blocks * @capacity
}

pub spec fn Fill.is_at_most(self, blocks: Int, capacity: Int) -> Bool {
  @blocks * capacity <= blocks * @capacity
}

// The highest level if recorder r holds `held[r]`. Given a priority, it leaves out the others.
pub fn highest_of(recorders: [Recorder], held: [Blocks], priority: Priority? = none) -> Fill {
  require held.size == recorders.size
  claim every r, recorder in recorders {
    if priority is none or recorder.priority == priority {
      result.is_at_least(held[r], recorder.capacity)
    }
  }

  // It's no higher than that, since it's one of their own levels.
  claim result.blocks == 0 or any r, recorder in recorders {
    (priority is none or recorder.priority == priority)
      and result.blocks == held[r]
      and result.capacity == recorder.capacity
  }

  var highest = empty
  for r, recorder in recorders {
    if priority is some(only) and recorder.priority != only { continue }
    level = Fill { blocks: held[r], capacity: recorder.capacity }
    if highest.is_below(level) { highest = level }
  }

  highest
}

// The most that each recorder can hold without going above this level.
pub fn Fill.limits(self, recorders: [Recorder]) -> List<Blocks> {
  claim result.size == recorders.size
  claim every r, limit in result { not @is_at_least(limit + 1, recorders[r].capacity) }

  recorders.map(recorder => Blocks(i128(@blocks) * recorder.capacity / @capacity))
}

// Makes this level the limit for the recorders of one priority.
pub fn Fill.apply_to(self, priority: Priority, recorders: [Recorder], edit limits: List<Blocks>) {
  require limits.size == recorders.size
  claim limits.size == recorders.size
  claim every r, recorder in recorders {
    if recorder.priority == priority {
      not @is_at_least(limits[r] + 1, recorder.capacity)
    } else {
      limits[r] == (old limits)[r]
    }
  }

  for r, limit in @limits(recorders) {
    if recorders[r].priority == priority { limits[r] = limit }
  }
}

// The most that each recorder can hold without reaching this level.
pub fn Fill.limits_below(self, recorders: [Recorder]) -> List<Blocks> {
  require @blocks > 0
  claim result.size == recorders.size
  claim every r, limit in result { @is_at_most(limit + 1, recorders[r].capacity) }

  recorders.map(recorder => Blocks((i128(@blocks) * recorder.capacity - 1) / @capacity))
}

// This rounds down, so that 100.0% always means full.
pub fn Fill.percent(self) -> Text {
  tenths = @blocks * 1000 / @capacity
  "{tenths / 10}.{tenths % 10}%"
}

expect Fill { blocks: 9999, capacity: 10_000 }.percent() == "99.9%"
expect Fill { blocks: 50, capacity: 100 }.is_below(Fill { blocks: 2, capacity: 3 })
expect not Fill { blocks: 1, capacity: 2 }.is_below(Fill { blocks: 50, capacity: 100 })
