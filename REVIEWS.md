# Reviews

## 2027-01-08, of a845e9a

I used the page in Chromium, by mouse, touch and keyboard.

- 300 generated studies, with jobs and ties, were opened as files. The sheet's figures, and which layouts got no loop, all agreed with a model written apart from the code.
- 150 random drags during playback, with dots and repeated copies, gave the right cycles and never changed the other layout. Undo then led back to the start.
- Odd numbers and names, leaving a half-typed entry, two tabs, full storage, damaged files, replacing a study and getting it back, and printing in dark mode showed no fault.
- With 40 stations and 40 jobs on a 30 m floor, a move took about 0.2 s, and the dots about 20 s.

Each case below starts from the opening example.

### Bugs

**1. Two pieces with one name get mixed up, and a copy then corrects the wrong one.**

- **Input.** In Before, add two gauges, both named "Air gauge" and 0.6 m square, with top edges at 0.4 m and left edges at 9.2 m and then 0.2 m. Add the same two to After. In After, swap them in the order of work, and look at the sheet. Then in Before, set the hand time of the one at 9.2 m to 20 s, and copy it.
- **Right answer.** Neither gauge has moved, so the sheet should list a new order and no move for them. The copy should give 20 s to After's gauge at 9.2 m, since "copying never changes any other piece in After".
- **What it did.** The sheet lists "Air gauge: moved 9.0 m" twice, and no new order. The page says "Copied Air gauge to After.", but the 20 s goes to the gauge at 0.2 m, and the one at 9.2 m keeps 6 s. The sheet lists no difference in times, so nothing gives it away.
- **Obstacles too.** Add two 0.6 m square obstacles named "Drum" to Before, at (2.7 m, 3.3 m) and (9.3 m, 2.3 m), and to After in the opposite order. The sheet lists "Drum: moved 6.7 m" twice. Shrinking and copying the first drum shrinks the other one in After.

**2. Ctrl+Z straight after adding a job keeps the job, and takes back an older entry.**

- **Input.** In Before, type 12 as Gauge's hand time, press Enter, and copy Gauge. Select Bore grinder, press "Add an occasional job", and press Ctrl+Z without typing anything. Open the sheet.
- **Right answer.** "How it works" gives Ctrl+Z as Undo, so the job should go, or at worst nothing should change. Gauge's 12 s was saved two steps earlier, and should stay, with "Output rises by 5.1%".
- **What it did.** The job stays. The focus jumps to Gauge's hand time, which goes back to 7.0 and is saved on leaving the field. The sheet says "Output falls by 3.4%", also after a reload.

### For the owner to decide

These follow the ticket or README.md, but could mislead a circle.

1. **A correction that makes a wide piece deep is taken for a turn.** Make Raceway grinder 2 m deep in Before, and copy it. After's becomes 2 m wide and 1.8 m deep, and is listed as "turned", though nobody turned it. The sheet says "Output rises by 10.0%". With the same grinder in both, it's 4.6%.
2. **A corrected place can't be copied, though the page says that After has it.** Set Raceway grinder's left edge to 8 m in Before, and copy it. The page says "After already has that.", while the sheet lists a move of 0.8 m, and says 8.5% in place of 5.6%.
3. **Renaming a piece that was added to both layouts makes a copy add a second one.** Add a 0.6 m square "Drum" to Before at (2.7 m, 3.3 m), and to After at (8.5 m, 4 m). Rename Before's "Oil drum", and copy it. After now has both, and the rise goes from 8.0% to 5.4%. A space at the end of one name has the same effect.
4. **Two different pieces that keep the page's own name count as one.** Propose a new "Grinder" in After that runs for 50 s, and add a forgotten "Grinder" elsewhere in Before. Copying it doesn't add it, but overwrites the proposed one's 50 s with 30 s.
5. **Copying a wrong size and then the right one can leave the operator in different places.** In both layouts, stand 1.8 m from Raceway grinder's left, and make them otherwise equal too. In Before, make it 1.4 m wide and copy, then 1.8 m and copy. Before's spot goes back to 1.8 m and After's stays at 1.4 m, so the sheet says "Output rises by 1.4%".
6. **A copy can take away After's loop with no warning.** Add a 0.6 m square obstacle to Before at (5.3 m, 3.5 m), and copy it. The page says only that it was copied, and After has no figures.
7. **With jobs, the sheet can seem to meet a takt time that's missed.** In the U-shaped example's After, give Bore grinder a job that runs for 60 s, once in 10. The editor says "Misses the takt time of 50.0 s by 2.0 s". The sheet gives no verdict, and charts "Cycle 46.0 s" inside "Takt 50.0 s".
8. **The average of several jobs is too long if they're done together.** Give After's three grinders each a job that runs for 30 s, once in 10. The page says 59.2 s, which acting out the laps bears out if they take turns. Done in the same lap, it's 56.2 s.

## 2027-01-08, of 322789a

This is a second look at the same code, in Chromium, with an emulated touch screen for taps. The two bugs above aren't repeated.

- I tried clicks and taps that aren't quite still, and pressing a button straight from a half-typed field, at five widths from 390 to 1440 pixels. Those gave the bugs below.
- Japanese input in mid-composition, Escape in a field, held keys, reordering by keyboard, dragging off the floor, and a 2 m floor showed no fault. Nor did a file with a byte order mark or a huge id.
- No work was lost by going Back to a cached page or waking a frozen tab after another tab had saved, or by killing the browser 0.3 s after an entry.
- A sheet with 32 stations and 32 jobs printed whole, on three pages. With 40 stations in a shuffled order, the dots took under 15 s.

Each case starts from the opening example, unless it gives its own floor.

### Bugs

**1. A tap or click that's meant to select a piece can move it, with no warning.**

- **Input.** On a phone that's 390 pixels wide, go to Before and tap Raceway grinder, with the finger rolling 2 pixels to the right. The browser still reports that as a click.
- **Right answer.** The grinder is selected, and nothing changes. Before is the record of today's cell, and selecting a piece is the first step of every copy.
- **What it did.** Its left edge goes from 7.2 m to 7.3 m, which is 2 pixels on the screen, and is saved. The sheet lists "Raceway grinder: moved 0.1 m", and says "Output rises by 5.9%" in place of 5.6%.
- **With a mouse, it can start a proposal.** In a window of 1440 by 900, reset the proposal, and make Before's floor 20 m by 15 m. In After, click Washer, slipping 2 pixels to the right. In Before, set Gauge's hand time to 12 s. After should still follow Before, and after a still click the sheet does say "Output is unchanged". After the slip, it says "Output rises by 8.4%". On a 30 m square floor, 1 pixel is enough to move a piece.

**2. Copy to After does nothing if it's clicked straight after typing a long name.**

- **Input.** In a window of 1440 by 900, set Gauge's hand time in Before to 12 s, select Gauge, and add an occasional job. Type "Check the gauge against the master" as the job's name. Without pressing Enter, click halfway down "Copy to After".
- **Right answer.** README.md says that an entry is saved on leaving its field, so the page should say "Copied Gauge to After.", and the sheet "Output rises by 5.1%". That's what happens after typing a time or a size.
- **What it did.** The name is saved, but the button jumps 16 pixels down during the click. Nothing is copied, there's no message, and the sheet says "Output rises by 14.8%". Renaming the piece "Bore and raceway air gauge, station two" does the same, by mouse or by touch.

### For the owner to decide

1. **A mistyped size moves a piece for good.** In Before, type 2.1 for Washer's width, and then correct it to 1.2. Its left edge has gone from 8.5 m to 7.9 m, to keep it on the floor, and stays there. The sheet says "Output rises by 3.5%" in place of 5.6%. Likewise, four turns leave Gauge 10 cm from where it was. Neither the page nor README.md says that a piece slides.
2. **A piece by a wall can take a correction in Before that can't be copied.** Make Finished rings 1.1 m deep in Before, where it slides 10 cm to fit. The copy is refused as "off the floor", though nobody moved it in either layout.
3. **Copying a name wipes out a time that was proposed.** In After, cut Gauge's hand time to 4 s, for a rise of 11.8%. In Before, rename it "Air gauge" and copy it. After's goes back to 7 s and the rise to 5.6%, as the ticket asks, but the page says only that it was copied.
4. **A job-only machine can be far too slow, and still meet the takt time.** In After, give Gauge a job with 7 s of hand time and 300 s of running, once in 2, and mark it job only. The page says "Meets the takt time of 50.0 s", and 72 parts an hour, though that machine allows fewer than 24. The time is shown as unused in the editor, but the sheet doesn't say that it was left out.
5. **A slanting gap that's refused can give a long detour, with no explanation.** On a 10 m by 6.4 m floor, put two 1 m by 0.8 m gauges at (4 m, 0 m) and (4 m, 5.6 m), tended from below and from above. Put two 4 m by 0.4 m obstacles at (0 m, 2.4 m) and (4.59 m, 3.39 m), which leaves 83 cm between their corners. In After, move the second 1 cm right and 1 cm down. The sheet says "18 steps saved each cycle" and "Output rises by 59.5%".
6. **A cell whose name is 80 Japanese characters, the most that the field takes, can't be downloaded.** Chromium on Linux cancels the download, and the page says nothing. With 79, it works.
