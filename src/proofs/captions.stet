// Why counting a find's labels by name counts the find itself.

part of captions

proof fn labels_count_finds(world: World, finds: [FindId], labels: [Label], find: FindId) {
  require world.has_distinct_finds(), Int(find) < world.finds.size, labels.size == finds.size
  require every at, other in finds {
    Int(other) < world.finds.size and labels[at].is_find(world.finds[other].name)
  }

  claim labels.count(label => label.is_find(world.finds[find].name)) == finds.count_of(find)

  if finds.size > 0 {
    labels_count_finds(world, finds[..finds.size - 1], labels[..finds.size - 1], find)
  }
}
