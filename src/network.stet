// The downlink as a flow of blocks, with a node for each recorder in each stage. A stage is a
// period of contact, or a whole gap between two. Levels only rise in a gap, so only its end
// matters.
//
//   source --recorded--> (stage, recorder) --limit--> (next stage, recorder) ... --limit--> sink
//                               |
//                               +--> the stage's transmitter --downlink--> sink
import graph
import ./bottleneck { Bottleneck }
import ./draft { soonest_overflow_first }
import ./timeline { Blocks, Schedule, Timeline, max_blocks }

// `stranded` counts the blocks that found no way through. If there are any, `bottleneck` is a
// minimum cut, and that's its excess.
pub data Routing { schedule: Schedule, stranded: Int, bottleneck: Bottleneck }

// Sends or stores as many blocks as possible, if recorder r may hold `limits[r]` after each period.
pub fn route(timeline: Timeline, limits: [Blocks]) -> Routing {
  require limits.size == timeline.recorders.size

  layout = Layout(timeline)
  drafted = soonest_overflow_first(timeline, limits).schedule
  var edges = Edges {}, supply = 0, send_edges = List<List<Size>>()
  var held = List.filled(layout.width, 0)
  for stage, (from, to) in layout.stages {
    periods = timeline.periods[from..to]
    sent = drafted.sent[from]
    var row = List<Size>()
    for r, recorder in timeline.recorders {
      node = layout.recorder(r, stage)
      next = if stage + 1 < layout.stages.size { layout.recorder(r, stage + 1) } else { sink }
      already_stored = if stage == 0 { recorder.stored } else { 0 }
      arriving = already_stored + periods.sum(period => period.recorded[r])
      supply += arriving

      // The flow starts as the draft's, without the blocks that it has no room for.
      admitted = min(arriving, limits[r] - held[r] + sent[r])
      held[r] += admitted - sent[r]
      _ = edges.add(source, node, arriving, flow: admitted)
      _ = edges.add(node, next, limits[r], flow: held[r])
      row.push(edges.add(node, layout.transmitter(stage), max_blocks, flow: sent[r]))
    }

    _ = edges.add(layout.transmitter(stage), sink, periods[0].downlink, flow: sent.sum())
    send_edges.push(row)
  }

  flow = edges.max_flow(layout.node_count())
  var schedule = Schedule { sent: [] }, bottleneck = Bottleneck { marked: [] }
  for stage, (from, to) in layout.stages {
    // A stage of several periods sends nothing, so its amounts are right for each of them.
    sent = send_edges[stage].map(edge => Blocks(flow.edge_flows[edge]))
    marks = List.filled_by(layout.width, r => flow.is_source_side[layout.recorder(r, stage)])
    schedule.sent.grow_by(to - from, sent)
    bottleneck.marked.grow_by(to - from, marks)
  }

  Routing { schedule, stranded: supply - flow.total, bottleneck }
}

const source = 0
const sink = 1
const fixed_nodes = 2

// Numbers the other nodes. Each stage is a range of periods, and has a node for each recorder and
// then one for its transmitter.
type Layout { width: Size, stages: List<(Size, Size)> }

fn Layout.new(timeline: Timeline) -> Layout {
  var stages = List<(Size, Size)>()
  for p, period in timeline.periods {
    continues_gap = p > 0 and period.downlink == 0 and timeline.periods[p - 1].downlink == 0
    if continues_gap { stages[stages.size - 1].1 = p + 1 } else { stages.push((p, p + 1)) }
  }

  Layout { width: timeline.recorders.size, stages }
}

fn Layout.recorder(self, r: Int, stage: Int) -> Int { fixed_nodes + stage * (@width + 1) + r }
fn Layout.transmitter(self, stage: Int) -> Int { @recorder(@width, stage) }
fn Layout.node_count(self) -> Int { @recorder(0, @stages.size) }

// A network, and a flow through it to start from.
type Edges { all: List<Edge> = [] }
type Edge { from: Size, to: Size, capacity: u32, flow: u32 } where flow <= capacity

// Returns the edge's number.
fn Edges.add(edit self, from: Size, to: Size, capacity: Blocks, flow: Blocks = 0) -> Size {
  @all.push(Edge { from, to, capacity: u32(capacity), flow: u32(flow) })
  @all.size - 1
}

// The solver can only start from nothing, so it's given what can still change: each edge's spare
// capacity, and after it a reverse edge that can take its flow back.
fn Edges.max_flow(self, node_count: Size) -> graph.Flow {
  var ends = List<(Int, Int)>(), capacities = List<u32>(), already_flowing = 0
  for edge in @all {
    ends.extend([(edge.from, edge.to), (edge.to, edge.from)])
    capacities.extend([edge.capacity - edge.flow, edge.flow])
    if edge.from == source { already_flowing += edge.flow }
  }

  network =
    graph.Network.from_edges(node_count, ends) else panic("the network is too large to number")
  change = network.max_flow(source, sink, capacities)
  graph.Flow {
    total: already_flowing + change.total,
    edge_flows: List.filled_by(@all.size, e => {
      @all[e].flow + change.edge_flows[2 * e] - change.edge_flows[2 * e + 1]
    }),
    is_source_side: change.is_source_side,
  }
}
