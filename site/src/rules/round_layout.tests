test "every round layout is symmetric, and has its passes" {
  (across, arrangement) = (each(8..=50), each(Arrangement.all))
  layout = round_layout(across, arrangement)
  ids = layout.ids()
  expect ids.sum(id => layout.center_of(id).x) == 0
  expect Set.of(ids.map(id => layout.pass_of(id))).size == arrangement.label[..1].to_int()
  expect (layout.rows.max() else 0) <= across
}

test "the passes of a large bundle are near one size" {
  layout = round_layout(40, each(Arrangement.all))
  passes = layout.ids().map(id => layout.pass_of(id))
  for pass in 1..=layout.pass_count() {
    percent_of_mean = 100 * passes.count(it => it == pass) * layout.pass_count() / passes.size
    expect 90 <= percent_of_mean <= 110
  }
}
