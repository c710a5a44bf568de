import ./model { random_hub, random_lift, random_sketch }
import ./parse { read_world }

// src/captions.tests compares the usual effort's answers with the model.
test "less effort changes no answer, and ten abilities always get one" (seed: u64) {
  for sketch in [random_hub(seed), random_lift(seed), random_sketch(seed)] {
    world = read_world(sketch.source())
    exploration = explore.explore(world)
    regions = Regions(world, exploration)
    usual = first_waves(world, exploration, regions)
    expect usual is not none
    for effort in [0, 500, 2000] {
      hurried = first_waves(world, exploration, regions, effort)
      expect hurried == usual or (hurried is none and world.abilities().size > 10)
    }
  }
}
