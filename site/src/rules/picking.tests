import ./fixtures { blank_job, id }
import ./layout { Layout }
import ./survey { tube_of, tubes_of }

test "a brush covers as many tubes as its label says" {
  job = blank_job().with_layout(Layout { rows: [11, 11, 11, 11, 11, 11, 11, 11, 11] })
  brush = each(Brush.all)
  expect "{brush.covers(tubes_of(job), tube_of(job, id(5, 6))).size}" == brush.label
}

test "a point off the bundle picks nothing" {
  tubes = tubes_of(blank_job())
  expect tube_at(tubes, Point { x: -150, y: -46 })?.id == id(1, 1)
  expect tube_at(tubes, Point { x: -160, y: -46 }) is none
}
