// What's true of a chart while its rows are being added.

part of chart

spec fn Subject.belongs(self, progression: Progression, wave: Int?, kind: RowKind) -> Bool {
  @is_in(progression) and @wave(progression) == wave and @row_kind() == kind
}

// The chart has all the rows that come before this rank, and no other.
spec fn Chart.is_filled_before(self, world: World, progression: Progression, next: Int) -> Bool {
  @has_ordered_rows()
    and @has_right_nodes(world, progression)
    and (every row in @rows { rank(row.wave, row.kind) < next })
    and every subject: Subject {
      @nodes.count(node => node.subject == subject) == Int(
        subject.wave(progression) is some(wave)
          and wave >= 1
          and rank(wave, subject.row_kind()) < next
      )
    }
}
