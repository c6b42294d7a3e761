import ./fixtures { blank_job, id }

fn listed(text: Str) -> List<Text> {
  read_results(text, blank_job().layout).losses
    .map((id, loss) => "{id.label()} {loss.map(it => "{it}") else "none"}")
}

fn refusal(text: Str) -> Text {
  _ = listed(text) catch problem { return problem.message }
  panic("it should be refused")
}

test "results are read from commas, semicolons or a spreadsheet's tabs" {
  expect listed("Row,Tube,Loss\r\n1,2,35\r\n\r\n4,15,NDD\r\n") == ["1-2 35", "4-15 0"]
  expect listed("1;2;35,1\n1;3;") == ["1-2 36", "1-3 none"]
  expect listed("1,1,33.333") == ["1-1 34"]
  expect listed("1\t2\t35 %\n\t\t\n") == ["1-2 35"]
}

test "a tube that's listed twice keeps its deepest flaw" {
  expect listed("1,1,20\n1,1,45\n1,1,30\n1,1,") == ["1-1 45"]
}

test "a bad line is named" {
  expect refusal("1,1,5\n1,11,5") == "Line 2: this bundle has no tube 1-11."
  expect refusal("1,1,101") == "Line 1: “101” isn’t a loss from 0 to 100."
  expect refusal("1,1,blocked") == "Line 1: “blocked” isn’t a loss from 0 to 100."
  expect refusal("1,1,0.6") == "Line 1: “0.6” looks like a fraction. Write 35 for 35%."
  expect refusal("1,1") == "Line 1: give just the row, the tube and the loss."
  expect refusal("a,1,5") == "Line 1: the row and the tube have to be whole numbers."
  expect refusal("tube,row,loss\n2,1,5")
    == "Line 1: the columns have to be Row, Tube and Wall loss %."
  expect refusal("") == "There are no readings to import."
}

test "OBS is read in any capitals and with spaces round it, and nothing like it is" {
  results = read_results(each("3,1,OBS", "3,1, obs ", "3;1;Obs", "3\t1\t oBS"), blank_job().layout)
  expect results.obstructed == [id(3, 1)] and results.losses.size == 1
  expect results.losses.get(id(3, 1)) == some(none)
  for code in ["ob", "obs%", "o b s", "obstructed"] {
    expect refusal("3,1,OBS\n3,4,{code}") == "Line 2: “{code}” isn’t a loss from 0 to 100."
  }

  expect refusal("9,1,OBS") == "Line 1: this bundle has no tube 9-1."
}

test "a line that names a tube isn't skipped as a heading" {
  first = each("Row 1,2,80", "row,2,80", "Row 1,Tube 2,80", "Row,Tube,Loss\nRow 1,2,80")
  expect refusal("{first}\n1,3,5").ends_with("the row and the tube have to be whole numbers.")
  expect listed("Row no.,Tube no.,Loss in 2027\n1,3,5") == ["1-3 5"]
}

test "a table whose heading has the loss before the tube is refused" {
  expect refusal("Row,Wall loss,Tube\n1,9,2")
    == "Line 1: the columns have to be Row, Tube and Wall loss %."
}

test "a table of the wall that's left isn't taken for the wall that's lost" {
  table_text = each("Row,Tube,Remaining wall %\n1,1,20", "Row,Tube,Thickness mm\n1,1,1.2")
  expect read_results(table_text, blank_job().layout) fails Problem { .. }
}

type Quantity = row | tube | loss | other

// The headings that a report might have, and what's under each.
const headings: List<(Text, Quantity)> = [
  ("Row", :row), ("ROW NO.", :row), ("row_number", :row),
  ("Tube", :tube), ("Tube #", :tube), ("Col", :tube),
  ("Loss", :loss), ("Wall loss (%)", :loss), ("% loss in 2027", :loss), ("Max depth %", :loss),
  ("Wear, percent", :loss),
  ("Remaining wall %", :other), ("Wall %", :other), ("Thickness", :other), ("Depth", :other),
  ("Loss (mm)", :other), ("Loss (in)", :other), ("Loss, мм", :other), ("Loss %/year", :other),
  ("Row pitch", :other), ("Tube wall", :other), ("Pass", :other), ("", :other),
]

test "a table with headings is read just when they say row, tube and loss" {
  for (first, first_holds) in headings {
    for (second, second_holds) in headings {
      for (third, third_holds) in headings {
        if "{first}{second}{third}" == "" { continue }
        report = "{first}\t{second}\t{third}\n1\t2\t3"
        if (first_holds, second_holds, third_holds) == (:row, :tube, :loss) {
          expect listed(report) == ["1-2 3"]
        } else {
          expect listed(report) fails Problem { .. }
        }
      }
    }
  }
}
