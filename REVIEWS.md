# Reviews

Bugs 1 to 4 have since been fixed, and so have questions 1, 3 and 4. README.md says what holds today.

## 8 January 2027, at 4548433

I drove the built page in Chromium, by mouse, keyboard and touch. I tried odd imports, odd numbers
and dates in the forms, five languages, cut and edited job files, the page's own CSVs as imports,
replacing a job and undoing that, rollovers, two tabs, zooming, the rear end and printing. On 60
random jobs, the printed list, the tubes' places on both maps, the limits, the velocities and the
probe sheet matched a model written apart from the code. With 3,600 tubes, in up to 120 passes, no
step took over 3 seconds.

Below, the tubes were new in 2015 and inspected in 2023 and 2027, and the shutdown is in 2031, all on
1 January, unless it's the sample. "0 then 24" gives a tube's two readings. Job B is in TICKET.md.

### Bugs

In both, the map jumps by about a row under the pointer, as its key gains or loses a line. They
depend on the window's size: use a viewport of 1366 by 768. I saw neither at 1920 by 1080. Nothing
warns of them, though the wrong marks show on the map, and can be undone.

**1. A click just after typing a reading goes to the wrong tube.** Open the sample, and import
`6,10,OBS`. Select 6-10, and choose **Paint loss**, at 20. Type 4 as its latest loss, and without
pressing Enter, click 22-2.
- Right: 22-2 reads 20. README.md says that marking tubes changes just those tubes, and SPEC.md that
  an uninspected tube is never assumed sound.
- Seen: 22-2 still reads 6. Tube 21-3, which wasn't inspected, reads 20 and is **Will last**. Click
  27-5 instead, and 26-7 falls from 53, which is past the limit, to 20.
- With **Select**, a click on 27-3 selects 26-5, which gets the next reading that's typed. That also
  happens at 1440 by 900. Pressing Enter first avoids it.
- With **Plug**, in the plan, it marks the wrong tube to plug. Give the sample's tubes no plugs and
  5 then 6, but 26-3 and 26-4 a latest 60. Type 60 for 26-5, which makes the first cluster, and click
  26-3. Tube 27-1 is marked, and 26-3 stays open.

**2. A stroke marks tubes that it wasn't drawn over.** Make a new exchanger with the default layout.
In **Plugging plan**, choose **Record old plug**, and drag level from 22-1 to 22-6.
- Right: those six are recorded as plugged.
- Seen: the printed list says "Plugged before (7): 22-1, 22-2, 22-3, 23-1, 23-2, 23-3, 23-4". So four
  tubes that are in service pass for plugged, and three real plugs are missing. **Wear forecast** does
  the same at 1280 by 720.
- Painting does it too. In that new exchanger, import `22,3,30` to the earlier inspection, and start
  the next inspection. In **Earlier inspection**, paint 20 on 22-3, and move the mouse one pixel
  before letting go. Tube 21-5 gets a reading of 20 as well.

### For the owner to decide

I saw each of these. README.md allows them or doesn't say, but they could hurt. The worst is first.

1. **A rollover forgets that a tube was wearing fast.** In job B, give 4-4 0 then 24. It's Watch, at
   6% a year, and reaches its limit in May 2031. Start the next inspection, to run until 2035. It's now
   just Not inspected, and isn't listed to probe. Probe the six that are, and the sample can be
   accepted, though at its known rate 4-4 ends the run at 72%. The same goes for 0 then 28, which was
   already Won't last. Should such a tube keep its rate, or always be listed?
2. **A tube with both `OBS` and a loss is passed.** That could be a probe that stuck partway. Import
   `1,3,NDD` and `1,3,OBS` together, in a bundle that's otherwise sound. The plan "passes every check",
   and nothing mentions the `OBS`. Should the import ask, or refuse?
3. **An import that raises earlier readings never asks, and can clear a tube.** A tube at 10 then 30
   won't last. Import the latest report again while the **Earlier inspection** tab is showing, where
   the dialog defaults to that inspection. The tube becomes 30 then 30, and the plan passes.
4. **Importing an old report again can clear an Old reading.** A tube read 22 in 2023 and was missed
   in 2027, so after a rollover it won't last to 2035. Import that same 22 to the earlier inspection.
   It's dated 2027 without a question, and the tube is no longer condemned.
5. **The page chooses which way equal rows are staggered, and so which tubes touch.** With rows of
   5 5 5 and damage at 2-3, it lists 1-3, 1-4, 3-3 and 3-4. If the drawing shifts row 2 to the left,
   1-2 and 3-2 touch the damage and aren't listed. Setup has no way to say so.
6. **An odd tube always goes left of a vertical partition.** With rows of 9 9 and a pass limit of 12%,
   a plug in 1-1 is 1 of 10, and passes. If the drawing has the odd tubes on the right, it's 1 of 8,
   and over.
7. **Any bore is believed.** In an English browser, `14,834` is a bore of nearly 15 meters. A pass that
   ran at 2.68 m/s, over its limit, shows 0.00 m/s, and the plan passes. A velocity limit of `2,438`
   is taken as 2438.
8. **A table with no headings is taken as wall loss,** so a tube with 20% of its wall left can pass.
9. **At the default least of 100, one open obstructed tube blocks acceptance.** Nothing's left to
   probe, and only "1 short" in the Coverage table hints at why. The ticket wanted to "finish the job".
10. **The name on an acceptance can be changed in its file,** which still opens as accepted.
11. **On landscape A4, the sample's maps have 4.4 point type,** with no warning.

## 8 January 2027, a second look, at 030a6d1

I looked where the review above didn't, in Chromium, and didn't retry its two bugs. The code hasn't
changed since, so they're still open. The dates and job B are as above.

I tried double clicks, the wheel and a second button during a stroke, Undo behind a dialog and after
Back, half-typed and refused readings, full and damaged storage, loading one CSV twice, sorting and
paging the tables, every round layout, and a shutdown in 9999. Jobs saved by three earlier versions,
one of them accepted, gave the same lists here. A probe sheet of 3,600 tubes and a plugging list of
1,600 printed every row. Long names kept each map on the page that names its end.

### Bugs

**3. A double click on a dialog's button also marks the tube behind it.** It takes a tool other than
Select, and a button that lies over a tube, which depends on the window. Use a viewport of 1366 by
768. Open the sample, import `18,21,60`, and choose **Paint loss**, at 20. Import `18,21,5`, and
double-click **Keep the deeper readings**.
- Right: 18-21 stays at 60 and At limit, as it does after a single click. README.md says that no import
  lowers a reading unless you've agreed to it, and nobody pressed on the map.
- Seen: 18-21 reads 20 and is **Will last**, while the toast says "kept 1 deeper reading". I chose that
  tube since it's behind the button. It's painted whichever tubes the table names.

It also happens at 1920 by 1080. Each of these starts from the sample:
- The same steps with 17-17 take that tube from 60 to 20.
- Import `22,19,60`, choose **Paint loss**, and double-click **Import** for `6,10,5`. Tube 22-19 falls
  from 60 to 20, and the toast says "Imported the results for 1 tube".
- In **Plugging plan**, record an old plug at 14-2. Choose **Open the sample**, and double-click
  **Replace**. The printed list has 14-21, which is in service, under "Plugged before".
- Press **Plug them**. Set the least to 25, the plugging limits to 40 and 20, and the velocity to 5.
  Import `OBS` for 6-10 and 7-10, and choose **Plug**. Press **Accept the sample**, give a name, and
  double-click **Accept**. Tube 17-19 is marked to plug, and the plan isn't accepted.

The wrong mark shows on the map, and its tube is selected, but nothing says that it changed.

**4. Typing a kept reading's value again doesn't give it the new date, and can pass a tube that won't
last.** In job B's layout, give every tube 5 then 6, but give 4-4 an earlier 10 and no latest reading.
Start the next inspection, to run until 2035. Import a latest 33 for 4-4, and 7 for the rest. Now its
2027 result turns up, and is also 10. Select 4-4, delete its earlier loss, type 10, and press Enter.
- Right: the reading is dated 1 Jan 2027, and the tube is **Won't last**, with 56% at the shutdown.
  README.md says that an earlier reading "that you paint, type or import takes the earlier inspection's
  date, even if its value is the same". Painting or importing that 10 does make it Won't last.
- Seen: it's still dated 1 Jan 2023. The tube is **Watch**, with 44%, and "This plan passes every
  check". Leaving the field by Tab does the same. The only sign is the old date under the field.

### For the owner to decide

I saw each of these too. The worst is first.

12. **Record old plug takes planned plugs off the list, without a word.** On the sample, click 3-3 with
    the brush of 7. Tubes 4-4 and 4-5, which are past the limit and have yet to be plugged, print as
    "Plugged before", and the list says "Plug 0 tubes". The Plug brush spares an old plug. Should this
    one spare a planned plug?
13. **A reading that's still in its field isn't printed or kept.** In a sound bundle, type 55 as a latest
    loss, and print from the browser without pressing Enter. The paper says that the plan "passes every
    check". A reload loses the 55. The page's own **List and maps** button takes it first.
14. **A heading's year isn't compared with the inspection.** A table headed `Row,Tube,Wall loss % 2023`
    goes into the 2027 inspection without a question. Tubes that were last read in 2023 become Will
    last, and the plan passes.
15. **A spreadsheet's 100% is read as 1%.** The import refuses 0.35 as a fraction, but takes 1. So a
    table of fractions that has only sound tubes and a holed one passes every check.
16. **Turning the wheel during a stroke paints a line.** At 1366 by 768, hold **Plug** on the sample's
    10-5, scroll 100 pixels and move the mouse by one. Eight tubes are marked, down to 16-6.
17. **A CSV whose lines end in CR alone is refused when it's loaded from a file,** though the box shows
    it as good lines. The message speaks of CR and LF.
