// The data volumes that both plans work from: what each recorder receives in each period, and how
// much can be sent to Earth then.
import json { Json }
import ./plan { are_consecutive, overlaps, periods_are_in_order }

// The flow solver and the C module both count in 32 bits.
pub const max_blocks = 4_294_967_295

pub type Blocks = Int where 0 <= it <= max_blocks
pub type Capacity = Int where 1 <= it <= max_blocks

// 1 is the most important.
pub type Priority = Int where 1 <= it <= least_important

pub const least_important = 9

// `stored` is what the recorder holds before the first period.
pub data Recorder is Json {
  name: Text,
  capacity: Capacity,
  stored: Blocks = 0,
  priority: Priority = 5,
} where stored <= capacity, "stored can't be more than capacity"

// A stretch of time, in seconds, during which no observation or window starts or ends.
pub data Period {
  start: u32,
  end: u32,
  downlink: Blocks,        // What can be sent in all. It's 0 outside a window.
  recorded: List<Blocks>,  // What each recorder receives.
}

// The range of the periods that overlap this stretch of time.
pub fn periods_during(periods: [Period], start: u32, end: u32) -> (Size, Size) {
  proved require are_consecutive(periods)
  claim result.0 <= periods.size and result.1 <= periods.size
  claim every p, period in periods { (result.0 <= p < result.1) == overlaps(period, start, end) }

  proof periods_are_in_order(periods)
  (
    periods.partition_point(period => period.end <= start),
    periods.partition_point(period => period.start < end),
  )
}

pub data Timeline { recorders: List<Recorder>, periods: List<Period> }
  where every period in periods { period.recorded.size == recorders.size }

pub fn Timeline.capacities(self) -> List<Blocks> {
  @recorders.map(recorder => Blocks(recorder.capacity))
}

// The priorities that are in use, most important first.
pub fn Timeline.priorities(self) -> List<Priority> {
  var used = List<Priority>()
  for priority in 1..=least_important {
    if @recorders.any(recorder => recorder.priority == priority) { used.push(priority) }
  }

  used
}

pub fn Timeline.has_mixed_priorities(self) -> Bool {
  @recorders.any(recorder => recorder.priority != @recorders[0].priority)
}

pub fn Timeline.positions(self) -> List<Int> { List.filled_by(@recorders.size, r => Int(r)) }

// The positions of all the recorders, most important first.
pub fn Timeline.by_priority(self) -> List<Int> {
  @positions().sorted_by(r => @recorders[r].priority)
}

// The positions of the recorders that have this priority.
pub fn Timeline.members(self, priority: Priority) -> List<Int> {
  @positions().filter(r => @recorders[r].priority == priority)
}

// The timeline if every recorder that's less important than `priority` stopped recording when
// period `from` begins. With a priority of 0, they all do.
pub fn Timeline.down_to(self, priority: Int, from: Size) -> Timeline {
  var periods = @periods
  for edit period in periods[from..] {
    for r, recorder in @recorders {
      if recorder.priority > priority { period.recorded[r] = 0 }
    }
  }

  Timeline { recorders: @recorders, periods }
}

// The timeline as far as the end of period p.
pub fn Timeline.through(self, p: Size) -> Timeline {
  Timeline { recorders: @recorders, periods: @periods[..p + 1] }
}

// A downlink plan. `sent[p][r]` is what recorder r transmits in period p.
pub data Schedule { sent: List<List<Blocks>> }
