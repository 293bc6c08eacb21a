// The downlink as a flow of blocks, with a node for each recorder in each stage. A stage is a
// period of contact, or a whole gap between two. Levels only rise in a gap, so only its end
// matters.
//
//   source --recorded--> (stage, recorder) --limit--> (next stage, recorder) ... --limit--> sink
//                               |
//                               +--> the stage's transmitter --downlink--> sink
//                               +--> dropped --allowance--> sink
import graph
import ./bottleneck { Bottleneck }
import ./timeline { Blocks, Schedule, Timeline, max_blocks }

// `stranded` counts the blocks that found no way through. If there are any, `bottleneck` is a
// minimum cut, and without an allowance that's its excess.
pub data Routing { schedule: Schedule, stranded: Int, bottleneck: Bottleneck }

// Lets some blocks be dropped without counting as stranded, but none before `from_period`.
pub data Allowance { blocks: Blocks, from_period: Size }

// Sends or stores as many blocks as possible, if recorder r may hold `limits[r]` after each period.
pub fn route(timeline: Timeline, limits: [Blocks], allowance: Allowance? = none) -> Routing {
  require limits.size == timeline.recorders.size

  layout = Layout(timeline, allowance)
  var edges = Edges {}, supply = 0, send_edges = List<List<Size>>()
  for stage, (from, to) in layout.stages {
    periods = timeline.periods[from..to]
    may_drop = allowance is some(allowed) and from >= allowed.from_period
    var row = List<Size>()
    for r, recorder in timeline.recorders {
      node = layout.recorder(r, stage)
      next = if stage + 1 < layout.stages.size { layout.recorder(r, stage + 1) } else { sink }
      already_stored = if stage == 0 { recorder.stored } else { 0 }
      arriving = already_stored + periods.sum(period => period.recorded[r])
      supply += arriving
      _ = edges.add(source, node, arriving)
      _ = edges.add(node, next, limits[r])
      row.push(edges.add(node, layout.transmitter(stage), max_blocks))
      if may_drop { _ = edges.add(node, dropped, max_blocks) }
    }

    _ = edges.add(layout.transmitter(stage), sink, periods[0].downlink)
    send_edges.push(row)
  }

  if allowance is some(allowed) { _ = edges.add(dropped, sink, allowed.blocks) }

  flow = edges.max_flow(layout.node_count())
  var schedule = Schedule { sent: [] }, bottleneck = Bottleneck { marked: [] }
  for stage, (from, to) in layout.stages {
    // A stage of several periods sends nothing, so its amounts are right for each of them.
    sent = send_edges[stage].map(edge => Blocks(flow.edge_flows[edge]))
    marks = List.filled_by(layout.width, r => flow.is_source_side[layout.recorder(r, stage)])
    schedule.sent.grow_by(to - from, sent)
    bottleneck.marked.grow_by(to - from, marks)
  }

  Routing { schedule, stranded: supply - flow.total, bottleneck }
}

const source = 0
const sink = 1
const dropped = 2
const fixed_nodes = 3

// Numbers the other nodes. Each stage is a range of periods, and has a node for each recorder and
// then one for its transmitter.
type Layout { width: Size, stages: List<(Size, Size)> }

fn Layout.new(timeline: Timeline, allowance: Allowance?) -> Layout {
  var stages = List<(Size, Size)>()
  for p, period in timeline.periods {
    continues_gap = p > 0 and period.downlink == 0 and timeline.periods[p - 1].downlink == 0
    if continues_gap and allowance?.from_period != p {
      stages[stages.size - 1].1 = p + 1
    } else {
      stages.push((p, p + 1))
    }
  }

  Layout { width: timeline.recorders.size, stages }
}

fn Layout.recorder(self, r: Int, stage: Int) -> Int { fixed_nodes + stage * (@width + 1) + r }
fn Layout.transmitter(self, stage: Int) -> Int { @recorder(@width, stage) }
fn Layout.node_count(self) -> Int { @recorder(0, @stages.size) }

type Edges { ends: List<(Int, Int)> = [], capacities: List<u32> = [] }

// Returns the edge's number.
fn Edges.add(edit self, from: Int, to: Int, capacity: Blocks) -> Size {
  @ends.push((from, to))
  @capacities.push(u32(capacity))
  @ends.size - 1
}

fn Edges.max_flow(self, node_count: Size) -> graph.Flow {
  network =
    graph.Network.from_edges(node_count, @ends) else panic("the network is too large to number")
  network.max_flow(source, sink, @capacities)
}
