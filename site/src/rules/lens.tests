import ./fixtures { blank_job, id, measure }
import ./job { Plug }
import ./survey { tube_of }

fn face_of(lens: Lens, earlier: Loss?, latest: Loss?, plug: Plug) -> Face {
  var job = blank_job()
  measure(edit job, [id(2, 7)], earlier, latest)
  job.mark([id(2, 7)], :plug(plug))
  lens.face(tube_of(job, id(2, 7)), job.limits.wall_loss)
}

test "on the plan, an old reading can show a tube as condemned but not as lasting" {
  expect face_of(:plan, 0, none, :open) == :unknown
  expect face_of(:plan, 25, none, :open) == :judged(:failing)
  expect face_of(:plan, 50, none, :open) == :judged(:spent)
  expect face_of(:plan, 0, 0, :open) == :judged(:sound)
}

test "a plug hides a tube's verdict, but not its reading" {
  plug = each(Plug.planned, Plug.existing)
  expect face_of(:plan, 4, 6, plug) == :plug(id(2, 7))
  expect face_of(:measured(:earlier), 4, none, plug) == :loss(4)
  expect face_of(:measured(:latest), 4, none, plug) == :plug(id(2, 7))
}
