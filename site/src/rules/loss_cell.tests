test read_loss {
  "33.333"                         => 34
  "33.000"                         => 33
  "49.000000000000000000000000001" => 50
  "99,999 %"                       => 100
  "100.000"                        => 100
  "0.000"                          => 0
  "035."                           => 35
  "+35"                            => 35
  "3.3333e1"                       => 34
  "1e2"                            => 100
  "4001e-2"                        => 41
  "0e99999999999999999999"         => 0
  "ndd"                            => 0
  ""                               => none
}

fn refusal(cell: Str) -> Text {
  _ = read_loss(cell) catch problem { return problem.message }
  panic("it should be refused")
}

test "a loss that's out of range by any amount is refused" {
  cell = each(
    "100.0001",
    "-0.0001",
    "-5",
    "1e3",
    "1e99999999999999999999",
    "99999999999999999999",
    "1.2.3",
    ".",
    "%",
  )
  expect refusal(cell) == "“{cell}” isn’t a loss from 0 to 100."
}

test "a fraction is refused, however it's written" {
  cell = each("0.333333", ".35", "0,999", "3.5e-1", "1e-99999999999999999999")
  expect refusal(cell) == "“{cell}” looks like a fraction. Write 35 for 35%."
}

type Thousandths = Int where 1000 <= it <= 100_000

test "each way of writing a loss is rounded up alike" (loss: Thousandths) {
  (whole, places) = (loss / 1000, (loss % 1000).zero_pad(3))
  for cell in ["{whole}.{places}", "+{whole},{places} %", "{loss}e-3", "0.{loss.zero_pad(6)}e+3"] {
    expect read_loss(cell) == (loss + 999) / 1000
  }
}
