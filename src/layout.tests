import random

fn block(layer: Size) -> Block { Block { layer, width: 100, height: 40 } }

test "a chain is a straight line" {
  layout = lay_out(
    [block(0), block(1), block(2)],
    [Thread { source: 0, targets: [1] }, Thread { source: 1, targets: [2] }],
  )
  expect layout.corners
    == [Point { x: 13, y: 10 }, Point { x: 13, y: 102 }, Point { x: 13, y: 194 }]
  expect layout.routes[0].start == Point { x: 63, y: 50 }
  expect layout.routes[0].ends == [Point { x: 63, y: 102 }]
}

test "crossed threads are untangled" {
  layout = lay_out(
    [block(0), block(0), block(1), block(1)],
    [Thread { source: 0, targets: [3] }, Thread { source: 1, targets: [2] }],
  )
  expect layout.corners[0].x == layout.corners[3].x and layout.corners[1].x == layout.corners[2].x
}

test "a long thread runs straight past blocks of different widths" {
  blocks = [block(0), block(1), Block { ..block(2), width: 160 }, block(3), block(4)]
  chain = List.filled_by(4, at => Thread { source: at, targets: [at + 1] })
  route = lay_out(blocks, chain + [Thread { source: 0, targets: [4] }]).routes[4]
  expect route.strokes.count(stroke => stroke.from.x != stroke.to.x) == 2
}

// Whether the inside of a block meets the rectangle between two points.
fn covers(block: Block, corner: Point, a: Point, b: Point) -> Bool {
  max(a.x, b.x) > corner.x
    and min(a.x, b.x) < corner.x + block.width
    and max(a.y, b.y) > corner.y
    and min(a.y, b.y) < corner.y + block.height
}

test "no block meets another or a thread, and threads end at their targets" (seed: u64) {
  var rng = random.new(seed), threads = List<Thread>()
  blocks = List.filled_by(1 + rng.below(16), _ => Block {
    layer: rng.below(6),
    width: 30 + rng.below(200),
    height: 20 + rng.below(80),
  })

  for source, upper in blocks + blocks {
    targets = List
      .filled_by(blocks.size, at => Size(at))
      .filter(at => blocks[at].layer > upper.layer and rng.below(4) == 0)
    if not targets.is_empty() {
      threads.push(Thread { source: source % blocks.size, targets })
    }
  }

  layout = lay_out(blocks, threads)
  strokes = layout.routes.flat_map(route => route.strokes)
  for at, each_block in blocks {
    corner = layout.corners[at]
    opposite = Point { x: corner.x + each_block.width, y: corner.y + each_block.height }
    expect corner.x >= 0 and opposite.x <= layout.width
    expect not strokes.any(stroke => covers(each_block, corner, stroke.from, stroke.to))
    for other in 0..at {
      expect not covers(blocks[other], layout.corners[other], corner, opposite)
      expect (blocks[other].layer < each_block.layer) == (layout.corners[other].y < corner.y)
    }
  }

  for at, thread in threads {
    for which, target in thread.targets {
      (end, corner) = (layout.routes[at].ends[which], layout.corners[target])
      expect end.y == corner.y and corner.x < end.x < corner.x + blocks[target].width
    }
  }
}
