import test_tabs { css }
import ../driving { open_job }
import ../rules/fixtures { id, measure, sound_job }

with test_tabs

test "a cluster is outlined, and names the uninspected tubes that touch it" {
  var job = sound_job()
  expect open_job(job).has_text(css(".clusters"), "There are none")

  measure(edit job, [id(1, 1), id(1, 2)], 10, 30)
  measure(edit job, [id(1, 3)], 20, 30)
  measure(edit job, [id(1, 4), id(4, 4)], none, none)
  tab = open_job(job)
  expect tab.texts(css(".clusters article :is(h3, p)")) == [
    "C1: 3 tubes in pass 1",
    "Around 1-2, with 0 plugged and 2 open that won’t last.",
    "Touching it but not inspected: 1-4.",
  ]
  expect tab.attribute(css(".cluster-outline .edge"), "d") == "M-135 -46h0M-105 -46h0M-75 -46h0"
  tab.click("Rear end")
  expect tab.attribute(css(".cluster-outline .edge"), "d") == "M135 -46h0M105 -46h0M75 -46h0"

  tab.click("Show C1")
  expect tab.texts(css(".inspector h2")) == ["Tube 1-2 in pass 1"]
}
