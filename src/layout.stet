// Arranges boxes in layers from top to bottom, with threads that run down between them. A thread
// gets a lane of its own in each layer that it passes, so it never crosses a box.

const box_gap = 26
const lane_gap = 6  // On each side of a lane.
const port_gap = 16
const stub = 10  // A thread runs straight for this far at a block, which leaves room for an arrow.
const min_layer_gap = 32
const max_layer_gap = 150
const sweep_count = 12

pub data Block { layer: Size, width: Int, height: Int }

// Both fields are positions in the list of blocks. A thread forks to reach all of its targets.
pub data Thread { source: Size, targets: List<Size> }

pub data Point { x: Int, y: Int }
pub data Span { top: Int, bottom: Int }
pub data Stroke { from: Point, to: Point }
pub data Route { start: Point, strokes: List<Stroke> = [], ends: List<Point> = [] }

// There's a top left corner for each block, and a route for each thread.
pub data Layout { width: Int, layers: List<Span>, corners: List<Point>, routes: List<Route> }

// Each block lies within its layer, and each layer is wholly above the next ones.
pub spec fn Layout.stacks(self, blocks: [Block]) -> Bool {
  @corners.size == blocks.size and run_downward(@layers) and every at, block in blocks {
    block.layer < @layers.size
      and @layers[block.layer].top < @corners[at].y
      and @corners[at].y + block.height < @layers[block.layer].bottom
  }
}

pub spec fn run_downward(layers: [Span]) -> Bool {
  every lower in 0..layers.size {
    every upper in 0..lower { layers[upper].bottom < layers[lower].top }
  }
}

// The room that a block or a lane takes in a layer. `above` and `below` are the slots joined to it.
type Slot { layer: Size, width: Int, is_lane: Bool, above: List<Size> = [], below: List<Size> = [] }

// The part of a thread that goes from one layer to the next.
type Hop { thread: Size, upper: Size, lower: Size }

// The blocks' slots come first, so a block and its slot have the same position. `lanes` lists each
// thread's lanes, from the top.
type Grid { slots: List<Slot>, hops: List<Hop> = [], lanes: List<List<Size>> = [] }

fn Grid.join(edit self, thread: Size, upper: Size, lower: Size) {
  @slots[upper].below.push(lower)
  @slots[lower].above.push(upper)
  @hops.push(Hop { thread, upper, lower })
}

fn Grid.new(blocks: [Block], threads: [Thread]) -> Grid {
  var grid = Grid {
    slots: blocks.map(block => Slot { layer: block.layer, width: block.width, is_lane: false }),
  }

  for at, thread in threads {
    top = blocks[thread.source].layer
    var trunk: List<Size> = [thread.source]
    for target in thread.targets {
      while top + trunk.size < blocks[target].layer {
        lane = grid.slots.size
        grid.slots.push(Slot { layer: top + trunk.size, width: 0, is_lane: true })
        grid.join(at, trunk[trunk.size - 1], lane)
        trunk.push(lane)
      }

      grid.join(at, trunk[blocks[target].layer - top - 1], target)
    }

    grid.lanes.push(trunk[1..])
  }

  grid
}

// How far a slot's claim on its layer goes to each side of its center.
fn Slot.reach(self) -> Int {
  if @is_lane { lane_gap } else { (@width + box_gap).ceil_div(2) }
}

// Each layer's slots from left to right, and each slot's center.
type Arrangement { rows: List<List<Size>>, centers: List<Int> }

// Neighbors in a row that push against each other, and so move as one.
type Cluster { count: Int, weight: Int, weighted_sum: Int }

fn Cluster.shift(self) -> Int { @weighted_sum.floor_div(@weight) }

// Puts a row's slots as near to their wishes as they can be, in order and without overlap. This is
// the "pool adjacent violators" algorithm.
fn Arrangement.settle(edit self, grid: Grid, layer: Size, wishes: [Int]) {
  var packed = List<Int>(), edge = 0, clusters = List<Cluster>()
  for slot in @rows[layer] {
    center = edge + grid.slots[slot].reach()
    edge = center + grid.slots[slot].reach()
    packed.push(center)

    // Boxes give way to lanes, which keeps long threads straight.
    weight = if grid.slots[slot].is_lane { 3 } else { 1 }
    var cluster = Cluster { count: 1, weight, weighted_sum: weight * (wishes[slot] - center) }
    while clusters.last() is some(left) and left.shift() > cluster.shift() {
      cluster.count += left.count
      cluster.weight += left.weight
      cluster.weighted_sum += left.weighted_sum
      _ = clusters.pop()
    }

    clusters.push(cluster)
  }

  for at, shift in clusters.flat_map(cluster => List.filled(cluster.count, cluster.shift())) {
    @centers[@rows[layer][at]] = packed[at] + shift
  }
}

type Pull = from_above | from_below | from_both

// Moves each slot toward the mean of those that it's joined to, a layer at a time.
fn Arrangement.sweep(edit self, grid: Grid, pull: Pull) {
  var wishes = copy @centers
  for step in 0..@rows.size {
    layer = if pull is :from_below { @rows.size - 1 - step } else { step }
    for slot in @rows[layer] {
      joined = match pull {
        :from_above => grid.slots[slot].above
        :from_below => grid.slots[slot].below
        :from_both => grid.slots[slot].above + grid.slots[slot].below
      }

      if not joined.is_empty() {
        wishes[slot] = joined.sum(other => @centers[other]) / joined.size
      }
    }

    @rows[layer].sort_by_int(slot => wishes[slot])
    @settle(grid, layer, wishes)
  }
}

fn Arrangement.sideways_length(self, grid: Grid) -> Int {
  grid.hops.sum(hop => (@centers[hop.upper] - @centers[hop.lower]).abs())
}

// The centers that a slot can move to without meeting its neighbors.
type Leeway { left: Int = Int.min_value(), right: Int = Int.max_value() }

fn Arrangement.leeway(self, grid: Grid, slot: Size) -> Leeway {
  row = @rows[grid.slots[slot].layer]
  at = row.partition_point(other => @centers[other] < @centers[slot])
  reach = grid.slots[slot].reach()
  var free = Leeway {}
  if row.get(at - 1) is some(left) {
    free.left = @centers[left] + grid.slots[left].reach() + reach
  }

  if row.get(at + 1) is some(right) {
    free.right = @centers[right] - grid.slots[right].reach() - reach
  }

  free
}

// Lines up a thread's lanes, in runs that are as long as their neighbors allow.
fn Arrangement.straighten(edit self, grid: Grid, lanes: [Size]) {
  var first = 0
  while first < lanes.size {
    var shared = @leeway(grid, lanes[first]), end = first + 1
    while end < lanes.size {
      next = @leeway(grid, lanes[end])
      if next.left > shared.right or next.right < shared.left { break }
      shared = Leeway { left: max(shared.left, next.left), right: min(shared.right, next.right) }
      end += 1
    }

    run = lanes[first..end]
    center = (run.sum(lane => @centers[lane]) / run.size).clamp(shared.left, shared.right)
    for lane in run { @centers[lane] = center }
    first = end
  }
}

// Sweeps down and up, and keeps the arrangement whose threads are shortest.
fn arrange(grid: Grid, layer_count: Size) -> Arrangement {
  var current = Arrangement {
    rows: List.filled(layer_count, []),
    centers: List.filled(grid.slots.size, 0),
  }

  for at, slot in grid.slots { current.rows[slot.layer].push(at) }
  current.sweep(grid, :from_above)
  var best = current
  for _ in 0..sweep_count {
    for pull in [Pull.from_below, Pull.from_above, Pull.from_both, Pull.from_both] {
      current.sweep(grid, pull)
      if current.sideways_length(grid) < best.sideways_length(grid) { best = current }
    }
  }

  // Each thread that moves aside can make room for the next.
  for _ in 0..sweep_count {
    for lanes in grid.lanes { best.straighten(grid, lanes) }
  }

  best
}

// A gap is taller where threads go a long way sideways, so that they can be told apart.
fn stack_layers(blocks: [Block], grid: Grid, centers: [Int], layer_count: Size) -> List<Span> {
  claim run_downward(result)
  claim every block in blocks {
    block.layer < result.size
      and result[block.layer].top + block.height + 2 * stub <= result[block.layer].bottom
  }

  var heights = List.filled(layer_count, 0), gaps = List.filled(layer_count, min_layer_gap)
  for at, block in blocks {
    invariant heights.size == layer_count, every height in heights { height >= 0 }
    invariant every done in blocks[..at] {
      done.layer < layer_count and heights[done.layer] >= done.height + 2 * stub
    }

    heights[block.layer] = max(heights[block.layer], block.height + 2 * stub)
  }

  for hop in grid.hops {
    invariant every gap in gaps { gap > 0 }

    edit gap = gaps[grid.slots[hop.upper].layer]
    gap = ((centers[hop.upper] - centers[hop.lower]).abs() / 6).clamp(gap, max_layer_gap)
  }

  var layers = List<Span>(), top = 0
  for layer, height in heights {
    // The next layer starts below all those so far.
    invariant every at, span in layers {
      span.bottom < top and span.bottom == span.top + heights[at]
    }

    layers.push(Span { top, bottom: top + height })
    top += height + gaps[layer]
  }

  layers
}

// Where a thread meets an edge of a block.
type Port { block: Size, thread: Size, toward: Int }

// Spreads the ports of each block along its edge, in the order of where their threads go. Returns
// the x of each, by its block and thread.
fn spread_ports(blocks: [Block], centers: [Int], ports: [Port]) -> Map<(Size, Size), Int> {
  var xs = Map<(Size, Size), Int>()
  for block, shared in ports.group_by(port => port.block) {
    gap = min(port_gap, blocks[block].width * 2 / 3 / shared.size)
    for at, port in shared.sorted_by(port => port.toward) {
      xs[(block, port.thread)] = centers[block] + gap * (2 * at + 1 - shared.size) / 2
    }
  }

  xs
}

fn route(
  blocks: [Block],
  threads: [Thread],
  grid: Grid,
  centers: [Int],
  layers: [Span],
) -> List<Route> {
  var leaving = List<Port>(), arriving = List<Port>()
  for at, thread in threads {
    toward = thread.targets.sum(target => centers[target]) / thread.targets.size
    leaving.push(Port { block: thread.source, thread: at, toward })
  }

  for hop in grid.hops {
    if not grid.slots[hop.lower].is_lane {
      arriving.push(Port { block: hop.lower, thread: hop.thread, toward: centers[hop.upper] })
    }
  }

  exits = spread_ports(blocks, centers, leaving)
  entries = spread_ports(blocks, centers, arriving)
  var routes = List<Route>()
  for at, thread in threads {
    source = blocks[thread.source]
    span = layers[source.layer]
    start = Point { x: exits[(thread.source, at)], y: span.top + stub + source.height }
    routes.push(Route {
      start,
      strokes: [Stroke { from: start, to: Point { x: start.x, y: span.bottom } }],
    })
  }

  for hop in grid.hops {
    edit route = routes[hop.thread]
    (upper, lower) = (grid.slots[hop.upper], grid.slots[hop.lower])
    from = Point {
      x: if upper.is_lane { centers[hop.upper] } else { route.start.x },
      y: layers[upper.layer].bottom,
    }

    to = Point {
      x: if lower.is_lane { centers[hop.lower] } else { entries[(hop.lower, hop.thread)] },
      y: layers[lower.layer].top,
    }

    end = Point { x: to.x, y: if lower.is_lane { layers[lower.layer].bottom } else { to.y + stub } }
    route.strokes.extend([Stroke { from, to }, Stroke { from: to, to: end }])
    if not lower.is_lane { route.ends.push(end) }
  }

  routes
}

pub fn lay_out(blocks: [Block], threads: [Thread]) -> Layout {
  require not blocks.is_empty()
  require threads.all(
    thread => not thread.targets.is_empty()
      and thread.targets.all(target => blocks[target].layer > blocks[thread.source].layer)
  )
  claim result.stacks(blocks)

  layer_count = (blocks.map(block => block.layer).max() else 0) + 1
  grid = Grid(blocks, threads)
  var centers = arrange(grid, layer_count).centers, left = Int.max_value(), right = Int.min_value()
  for at, slot in grid.slots {
    left = min(left, centers[at] - slot.reach())
    right = max(right, centers[at] + slot.reach())
  }

  for edit center in centers { center -= left }
  layers = stack_layers(blocks, grid, centers, layer_count)
  Layout {
    width: right - left,
    corners: List.filled_by(blocks.size, at => Point {
      x: centers[at] - blocks[at].width / 2,
      y: layers[blocks[at].layer].top + stub,
    }),
    routes: route(blocks, threads, grid, centers, layers),
    layers,
  }
}
