# Work Cell Walking Loop

A page for laying out a machine cell that one operator tends. It turns their footsteps and waits into a cycle time, and shows whether moving a machine will raise output or only make them wait.

It's written in Stet, whose pages are experimental, and has been tried only in Chromium. It's in English only, though it takes Japanese names and full-width digits. There's no server: the study is kept in the browser, and can be passed on as a file.

    stet run --watch    # serves the page, and needs Node 22.15 or later
    stet test           # runs the tests
    stet prove          # proves the claims
    stet release        # writes the site to site/dist

## Using it

It opens with a made-up cell that grinds bearing rings. **New** gives you an empty floor.

1. In **Before**, add machines and obstacles, and drag them to where they are today. Drag each number to where the operator stands. Enter the hand and running times, and put the stations in order.
2. In **After**, try your ideas. The loop, the figures and the charts follow as you drag. Select something, and dots mark the places where it would raise output, or only save walking. **Play** shows the operator going round.
3. Print the **Sheet**, which has both layouts, the steps saved, and who now sets the pace. If there's a takt time, it says under each layout's chart whether that's met, as the editor does.

After follows Before until you change it. From then on it's a proposal, with its own places, times and order, until you reset it. The page opens in After if there's a proposal, and otherwise in Before. Walking speed, step length, shift and takt time belong to both. Something that was forgotten can be added to each layout, and is compared as one thing if it has the same kind and name, as "Which piece is which" says.

**Reset to Before** asks first, and can be undone. When Undo or Redo reverses or repeats a change to one layout, the page shows that layout. It stays put on the Sheet, and for a shared setting or a replaced study.

A press on a piece or a standing spot only selects it, so long as it stays within 5 pixels of where it began, or 10 for a finger. Once it has gone further, it's a drag from where it began.

Typing a width or a depth never moves a piece's left or top edge, so one that would put it off the floor is refused. A turn may slide a piece back from the wall, and the page then says how far. A left or top edge that's typed past the wall stops at it.

An entry is saved at Enter or on leaving its field, so a reload loses one that's still being typed. A field that refuses an entry says what it takes.

In a field with unsaved typing, Ctrl+Z takes back all of that typing and nothing else. That includes an entry that was refused and is still there. Ctrl+Shift+Z brings it back, until you type again or leave the field, and does nothing while there's unsaved typing. Otherwise they do just what Undo and Redo do, except that Ctrl+Z in the middle of a drag cancels the drag.

On a large floor, the stations' numbers and the loop are drawn larger to match. In a window of 1440 by 900, the numbers are in type of at least 10 pixels, in the editor and on the sheet. A number that would hide another, or the middle of a piece, is drawn beside its spot, with a line to it. Names aren't enlarged: in the editor, point at a piece or Tab to it, and its name appears beside it.

With a keyboard, Tab goes from piece to piece, Enter selects one, and the arrow keys move it. To take it past something that's in the way, type its left or top edge.

## Which piece is which

"What changed", the outlines of old places, "still" or "now", and copying all go by which piece in After is paired with which in Before.

- A piece that came over from Before, with the proposal or by a copy, stays paired with its original, wherever it's moved and whatever it's called.
- Among pieces of one kind and exactly one name that were added to each layout by hand, those with the same left and top edges are paired first. If just one is then left in each layout, those two are paired.
- Otherwise the page doesn't guess, and the rest are listed as removed and added.

The order of work, and the order in which pieces were added, never count.

**The limit is that only its name and place tell a piece that was added by hand from another.** If two of one name have both been moved, they're listed as removed and added. If they've changed places, each is taken for the other. One that's renamed in just one layout counts as two pieces. So give each a name of its own, the same in both layouts.

## Copying a correction to After

Once there's a proposal, a change in Before doesn't carry over by itself. Select the piece in Before and press **Copy to After**. The page stays in Before, and the copy is one step to undo, as a change to After. If it would change nothing, the page says so, and there's nothing new to undo.

- **If After has the piece,** as the sheet pairs them, it takes Before's name, size, times, job and "Job only" mark, and loses its job if Before's has none. It keeps its left and top edges, its place in the order, and the side and distance along it where the operator stands. That's the distance that After shows, or the end of the side if that has become too short.
- **It may have been turned.** If one of the two is wider than it's deep, and the other is deeper than it's wide, the width and depth that are copied are swapped. So they never are if either is square.
- **If After doesn't have it,** it's added just as it is in Before, at the same place. A station follows the nearest earlier station in Before's order that After has, or goes first if there's none.
- **If it's unpaired, and After has an unpaired piece of its kind and name,** nothing is copied, and the page says to give them different names.
- **If it doesn't fit,** nothing is copied, and the page says why: in After it would overlap something, be off the floor, or be a 41st piece. Nothing is moved to make room, so make room in After and copy again.

Copying never changes Before, or any other piece in After. Once a piece is copied, "What changed" lists no difference in its name, size, times or job. Copying twice is the same as copying once.

## Occasional jobs

A station can have one job that doesn't come every cycle, such as dressing a wheel. Select the station to add it, and it starts with no time, once in 10. It has a name, a hand time and a running time, and is done once in N cycles, from 2 to 1,000. Jobs belong to a layout, as times do.

A station that's marked **Job only** keeps its number, but ordinary cycles pass it by. Only its job's hand time counts, and its other times are kept, shown as unused. Its side trip is drawn dashed, and it has no row in the chart. Removing the job takes the mark off.

- **The ordinary cycle** has no jobs. The chart, bars, playback, footprints and who sets the pace are about it.
- **A job's long cycle** is worked out by the same rules, with the job's times added to its station's. A job-only station is visited at its place in the order.
- **A job's loss** is its long cycle, less the ordinary cycle, less what's caught up later, and is never negative. What's caught up is the least of the ordinary cycle's wait, the long cycle's wait, and N − 1 times the station's spare time. That's the ordinary cycle less its own hand and running times, and a job-only station has none.
- **The average cycle** is the ordinary cycle plus each job's loss divided by its N. Only the total is rounded, to the nearest tenth, halves up. Output, the takt verdict and the "More output" dots go by it.
- **The average loop** adds each side trip's extra length divided by its N, to the nearest centimetre. Steps, the distance in a shift and the "Only less walking" dots go by it.

A place can raise output though it lengthens the average loop, and then gets a "More output" dot. One that shortens the loop but lowers output gets no dot. The button under the floor goes to the place with the most output, and of those, the least walking.

The sheet's "Length of the loop", hand work, walking and waiting are the ordinary cycle's. It adds a row for the average cycle if either layout has a job, and one for the average loop if either has a side trip.

The graph shows output at the average cycle against the ordinary cycle's walking, and holds each side trip's extra walk as it is. "No layout beats" allows no walking in any cycle. If that would shorten the average, the advice says by how much, in place of saying that less walking can't raise output. Any other advice is about the ordinary cycle.

A layout gets no figures if every station is job only, or else if the jobs' 1/N add up to more than 1, or else if the ordinary cycle or a long one has no room to stand or no way through.

There are two limits. **Each job is costed alone, so the average of several is an estimate. A job-only machine's running isn't timed.**

## What's proved

These hold for every layout that gets a loop. They're written out in [promises.stet](site/src/rules/promises.stet), and claimed of `Outcome.of`, which is what the page calls.

In the ordinary cycle, and in each job's long cycle:

- The cycle is never shorter than any machine's hand time plus its running time. That leaves out a job-only station, where only the job's hand time counts, and only in its own long cycle.
- Work, walking and waiting add up exactly to the cycle.
- The operator waits only if some machine needs the whole cycle, and then only at the first such machine.
- The chart's timetable fills the cycle with no gap, and gives each station its own hand time.
- Every station in the cycle is visited in the stated order, at its marked spot, and the loop returns to the first.
- No route crosses a machine or an obstacle, or comes nearer than 30 cm to one or to the floor's edge. That includes an operator who never leaves one spot.
- The loop's length is the sum of its walks, each measured along its route to the nearest centimetre. That each route is the shortest is only tested.
- The walking time is the loop's length divided by the speed, to the nearest tenth of a second. Each walk in the chart is right to within a tenth.

For the layout as a whole:

- Each job has one long cycle. Its loss, the average cycle and the average loop are worked out just as "Occasional jobs" says. Steps are counted to the nearest step.
- The average cycle is never shorter than the ordinary one. Without jobs, the average cycle, loop and steps are the ordinary ones.
- Taking one job alone, N ordinary cycles plus its loss are time enough for all of the operator's work and walking in them. They're enough for that job's machine too, unless it's job only.
- The jobs' 1/N add up to no more than 1.

These other rules are proved in part.

| Proved | Only tested |
|-|-|
| The reason that's given for having no loop is true. "No way" is proved of routes that bend only at the corners of the 30 cm margins. | That there's then no other way through, and that trouble in the ordinary cycle is named before trouble in a long one. |
| Nothing in a layout overlaps or is off the floor. Placing, removing or reordering a piece, or resizing the floor, leaves the other pieces' order, places and times alone. A move or a floor size that fits isn't refused. | That each control makes the right change, and finding room for a new piece. |
| Storing a new After layout leaves Before alone. | That the page stores a change in the layout that's showing. |
| No piece is paired with two. One that came over from Before is paired with its original. Any other is only paired with one of its kind and name that was added by hand, and always if that has its left and top edges. Putting either layout's pieces in another order changes no pair. | That the others are paired just if one is left in each layout, and that the ids that pieces get as they're added make no difference. |
| A copy changes or adds just one piece in After. Before, the shared settings, and After's other pieces and their order stay as they were. Copying twice is the same as copying once. | The button, its messages, and its step to undo. |
| A copy gives the paired piece Before's name, size (swapped if it's turned), times, job and "Job only" mark. That piece stays paired, and keeps its place, order and standing spot as described above. If there's no paired piece, Before's is added as it is. | Where a new station goes in the order, and that the other pieces stay paired as they were. |
| A copy is refused exactly if it would overlap something, be off the floor or be a 41st piece, or if it's unpaired and After has an unpaired namesake, and then it changes nothing. One that fits may still leave After with no loop. | The reason that the page gives. |
| The sheet says that steps are saved or added, and that output rises or falls, exactly when that's so of the averages. | The amounts that it gives, its table, "only more waiting", the editor's figures for output, and the verdict on the takt time in the editor and on the sheet. |
| The editor's heading, the sheet's bars and its finding name exactly those who set the pace: the operator first, and then the machines in the order of work. The finding says "still" or "now" by the rule under "What it assumes". | Who is named in the advice under the heading, and what it says less walking could cut. |
| "What changed" is empty only if both layouts have the same floor, pieces, spots, times, jobs, marks and order of work. It's empty while After follows Before. | What each line says, that each change is listed when there are several, and that nothing else is. |
| A piece that's put on a dot fits, and leaves a loop with the average walking that was promised. The average cycle is then shorter exactly if the dot said "More output", and is never longer. | Which places are tried, and that they're tried again after a change. |
| The stations' numbers are placed clear of each other, and of the middle of every piece. A number that has room stays at its spot. | That a place is always found, that it's near the spot, how the distances are measured, and that the numbers are drawn at the size that was allowed for. |
| There's a footprint for each step of the ordinary loop, and each is on a route. In playback the operator is at the spot, or on the route, that the timetable gives for that moment. | How far along the route they are, which way they face, the caption, and the machines' progress. |

All of the proofs have these limits.

- They say that an answer is right, and don't rule out an error that stops the page from giving one. The route search is proved to end. They assume only the claims of Stet's own library.
- Clearance and times are exact. A route's length, and a footprint's or the operator's place on it, are worked out in floating point, in the claims too.
- No proof covers what's read from the fields, or what's drawn on the screen. Footprints aren't drawn for a loop of over 300 steps.

## What's tested, or checked as it runs

- Routes and refusals are compared with slow searches of generated floors, and the timetable with acting out sixty laps.
- With one job, the average cycle is within 0.1 s of acting out the laps until they've settled, on generated cells. That isn't proved. Nor are the graph, its "No layout beats", and which legs are drawn as a side trip.
- Pairing is compared with the rule worked a step at a time, on generated layouts with shared names and places.
- The sheet's findings, its list of changes, copying to After, the dots and the playback are tried on generated cells, from [random_cells.tests](site/src/rules/random_cells.tests).
- The figures, advice and drawings are compared with cases worked out by hand.
- A refusal for lack of room is compared with a tape's measure of generated gaps.
- That selecting changes nothing is tried by mouse and by an emulated finger, on both sides of the limit for a slip. That a typed size moves no edge, and that a turn reports its slide, are tried on generated pieces. Ctrl+Z and Ctrl+Shift+Z are tried in every field. None of that is proved, and the Undo in the browser's own menus hasn't been tried.
- Dragging, typing, the keyboard, copying to After, undo, saving, files, the first screen and what each field says it takes are tried by page tests. So are the size of the numbers, the chart's labels, and the height of the example's printed sheet with jobs, in Chromium. How plain the loop is, page breaks in print, and that a study outlasts a browser that's really killed, have only been tried by hand.
- A study is checked as it's read from a file or from the browser's storage. It's refused if pieces overlap, share an id or are off the floor, or if a number is out of range. If the browser's own copy is refused, the page says so, and offers it as a file until the next change.

## What it assumes

The brief leaves these open.

- The cycle is the one that repeats once the cell has settled down. It finishes one part, and nothing breaks down or runs short.
- Each station that isn't job only is visited once a cycle. Its machine starts when the hand work ends, and has to stop before the next hand work begins.
- The operator walks in straight lines at one speed, so turning costs nothing. The floor's edge is a wall.
- The 30 cm margin has square corners. So an aisle needs to be 60 cm wide, measured straight across or down the floor, and a gap of up to 83 cm on a slant between two corners can be refused. The 30 cm round a standing spot is measured in the same way.
- The operator stands beside a side, so a spot that's past its end is at the end.
- A layout with nowhere to stand, or no way through, gets an explanation and no figures.
- If machines tie for slowest, they're all named and tagged, and the wait is at the first of them.
- The sheet says "still" when every machine that it names also set the pace in Before, and the operator sets it in both layouts or in neither. Otherwise it says "now".
- Times are in tenths of a second, up to an hour each, and hand work takes at least 0.1 s. A floor is 2 to 30 m each way, and holds up to 40 rectangles.
- Suggested places move one thing at a time without turning it, on a grid of 30 cm, or wider on a large floor. They may miss the best layout.

## The code

In site/src, rules/ has plain functions and their claims, state/ has the page's vars, and views/ draws them. The longer lemmas are in rules/proofs/. Tests are beside what they test. In the code, a `Tending` is a station's work in every cycle, and a `Job` is what the page calls a job.

It uses Stet's look, icons, tabs, menus, dialogs, notices, toasts, tooltips, shortcuts, file button, data table, sortable list and undo history. Three parts were left out where they might have fitted:

- extra/zoomable pans by dragging and by the arrow keys, which here move machines, and wouldn't help on a printed sheet.
- extra/panes fills a fixed frame, and this page's columns have to stack on a phone.
- extra/data_table draws the sheet's table and the list of jobs, but not the order of work, since its rows can't be dragged into order.
