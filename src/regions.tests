import ./model { random_sketch }
import ./parse { read_world }

test "areas are joined when the model can walk both ways between them" (seed: u64) {
  sketch = random_sketch(seed)
  world = read_world(sketch.source())
  regions = Regions(world, explore.explore(world))
  for wave in 1..=regions.labels_by_wave.size {
    held = sketch.held_in(wave)
    walks = sketch.areas.map(area => sketch.walk(area, held))
    for i, first in sketch.areas {
      for j, second in sketch.areas {
        expect regions.are_joined(AreaId(i), AreaId(j), wave)
          == (walks[i].has(second) and walks[j].has(first))
      }
    }
  }
}
