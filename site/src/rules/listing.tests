import ./fixtures { blank_job, id }
import ./layout { Layout }

test "plugs are listed once each and by number, however they were marked" {
  var job = blank_job().with_layout(Layout { rows: List.filled(11, 11), partitions: [5] })
  job.mark([id(11, 1), id(2, 10), id(2, 9), id(1, 11), id(2, 10)], :plug(:planned))
  expect plugging_list(job).map(entry => "{entry.number} in {entry.pass}")
    == ["1-11 in 1", "2-9 in 1", "2-10 in 1", "11-1 in 2"]
}
