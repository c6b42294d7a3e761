import ./fixtures { blank_job, id }
import ./layout { Layout, RowSize }
import ./survey { tubes_of }

fn paper_for_square(size: RowSize, has_plug: Bool) -> Paper {
  var job = blank_job().with_layout(Layout { rows: List.filled(size, size) })
  if has_plug { job.mark([id(1, 1)], :plug(:planned)) }
  least_paper_for(tubes_of(job))
}

test paper_for_square {
  10, true  => :a4
  30, true  => :a3
  60, true  => :a1
  60, false => :a2
}

test "there's a paper for the bundle that has every partition" {
  var job = blank_job().with_layout(Layout {
    rows: List.filled(60, 60),
    partitions: List.filled_by(59, index => index + 1),
    is_split: true,
  })

  job.mark([id(1, 1)], :plug(:planned))
  expect least_paper_for(tubes_of(job)) == :a1
}
