// The least loss by priority, as limits that the later aims have to respect.
import ./bottleneck { Bottleneck }
import ./draft { soonest_overflow_first }
import ./network { route }
import ./timeline { Blocks, Priority, Timeline, least_important }

// The priorities from 1 to `down_to` may lose this many blocks between them.
pub data Allowance { down_to: Int, blocks: Int }

// What the more important priorities would lose if they had the link to themselves. One allowance
// stops just short of each priority that has to lose blocks, and the last covers them all.
//
// The sets of blocks that can be kept form a matroid. So if each allowance is enough, then one
// schedule keeps to them all at once, and each can be tried by itself, with an ordinary flow.
pub fn least_allowances(timeline: Timeline) -> List<Allowance> {
  var allowances = List<Allowance>(), blocks = 0
  for priority in timeline.priorities() {
    lost = soonest_overflow_first(timeline.down_to(priority, 0), timeline.capacities()).stranded
    if lost > blocks { allowances.push(Allowance { down_to: priority - 1, blocks }) }
    blocks = lost
  }

  allowances + [Allowance { down_to: least_important, blocks }]
}

// The priority that each allowance but the last stops short of.
pub fn losing_priorities(allowances: [Allowance]) -> List<Priority> {
  allowances.filter_map(allowance => Priority.of(allowance.down_to + 1))
}

// Whether it covers the loss under these limits, if the other priorities also need whatever saves
// them from losing before period `first_loss`.
pub fn Allowance.is_enough(self, timeline: Timeline, limits: [Blocks], first_loss: Size) -> Bool {
  soonest_overflow_first(timeline.down_to(@down_to, first_loss), limits).stranded <= @blocks
}

// A bottleneck whose excess is what an allowance down to this priority has to cover. It marks the
// other priorities only before `first_loss`.
pub fn bottleneck_down_to(
  timeline: Timeline,
  priority: Int,
  limits: [Blocks],
  first_loss: Size,
) -> Bottleneck {
  var bottleneck = route(timeline.down_to(priority, first_loss), limits).bottleneck
  for edit marks in bottleneck.marked[first_loss..] {
    for r, recorder in timeline.recorders {
      if recorder.priority > priority { marks[r] = false }
    }
  }

  bottleneck
}
