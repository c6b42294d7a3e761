import test_tabs { css }
import ../driving { open_job, rows }
import ../rules/fixtures { id, measure, sound_job }

with test_tabs

test "the table puts the worst first, and gives no forecast for an uninspected tube" {
  var job = sound_job()
  measure(edit job, [id(3, 4)], 20, 40)
  measure(edit job, [id(4, 12)], 50, 60)
  measure(edit job, [id(2, 2)], 3, none)
  job.mark([id(4, 12)], :plug(:planned))
  tab = open_job(job)
  expect rows(tab, ".tube-table tbody td", 8)[..4] == [
    "4-12 | 2 | 50% | 60% | 80% | Already | At limit | Plug now",
    "3-4 | 2 | 20% | 40% | 60% | Jan 2029 | Won’t last | Open",
    "2-2 | 1 | 3% | — | — | — | Not inspected | Open",
    "1-1 | 1 | 4% | 6% | 8% | Jan 2115 | Will last | Open",
  ]

  tab.click("Show tube 3-4")
  expect tab.texts(css(".inspector h2")) == ["Tube 3-4 in pass 2"]
}
