// The downlink as a flow of blocks, with a node for each recorder in each period.
//
//   source --recorded--> (period, recorder) --limit--> (next period, recorder) ... --limit--> sink
//                               |
//                               +--> the period's transmitter --downlink--> sink
//                               +--> dropped --allowance--> sink
import graph
import ./bottleneck { Bottleneck }
import ./timeline { Blocks, Schedule, Timeline, max_blocks }

// `stranded` counts the blocks that found no way through. If there are any, `bottleneck` is a
// minimum cut, and without an allowance that's its excess.
pub data Routing { schedule: Schedule, stranded: Int, bottleneck: Bottleneck }

// Lets some blocks be dropped without counting as stranded, but none before `from_period`.
pub data Allowance { blocks: Blocks, from_period: Size }

// Sends or stores as many blocks as possible, if recorder r may hold `limits[r]` after each period.
pub fn route(timeline: Timeline, limits: [Blocks], allowance: Allowance? = none) -> Routing {
  require limits.size == timeline.recorders.size

  layout = Layout { width: limits.size, height: timeline.periods.size }
  var edges = Edges {}, supply = 0, send_edges = List<List<Size>>()
  for p, period in timeline.periods {
    var row = List<Size>()
    for r, recorder in timeline.recorders {
      node = layout.recorder(r, p)
      arriving = period.recorded[r] + if p == 0 { recorder.stored } else { 0 }
      supply += arriving
      _ = edges.add(source, node, arriving)
      _ = edges.add(
        node,
        if p + 1 < layout.height { layout.recorder(r, p + 1) } else { sink },
        limits[r],
      )
      row.push(edges.add(node, layout.transmitter(p), max_blocks))
      if allowance is some(allowed) and p >= allowed.from_period {
        _ = edges.add(node, dropped, max_blocks)
      }
    }

    _ = edges.add(layout.transmitter(p), sink, period.downlink)
    send_edges.push(row)
  }

  if allowance is some(allowed) { _ = edges.add(dropped, sink, allowed.blocks) }

  flow = edges.max_flow(layout.node_count())
  marked = List.filled_by(
    layout.height,
    p => List.filled_by(layout.width, r => flow.is_source_side[layout.recorder(r, p)]),
  )
  Routing {
    schedule: Schedule {
      sent: send_edges.map(row => row.map(edge => Blocks(flow.edge_flows[edge]))),
    },
    stranded: supply - flow.total,
    bottleneck: Bottleneck { marked },
  }
}

const source = 0
const sink = 1
const dropped = 2
const fixed_nodes = 3

// Numbers the other nodes. Each period has one for each recorder, and then its transmitter.
type Layout { width: Size, height: Size }

fn Layout.recorder(self, r: Int, p: Int) -> Int { fixed_nodes + p * (@width + 1) + r }
fn Layout.transmitter(self, p: Int) -> Int { @recorder(@width, p) }
fn Layout.node_count(self) -> Int { @recorder(0, @height) }

type Edges { ends: List<(Int, Int)> = [], capacities: List<u32> = [] }

// Returns the edge's number.
fn Edges.add(edit self, from: Int, to: Int, capacity: Blocks) -> Size {
  @ends.push((from, to))
  @capacities.push(u32(capacity))
  @ends.size - 1
}

fn Edges.max_flow(self, node_count: Size) -> graph.Flow {
  network =
    graph.Network.from_edges(node_count, @ends) else panic("the network is too large to number")
  network.max_flow(source, sink, @capacities)
}
