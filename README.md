# Work Cell Walking Loop

This is a page for laying out a machine cell that one operator tends. It turns the operator's walking loop into a cycle time, and shows whether moving a machine will raise output, or will only make the operator wait.

- The **cycle** is the time that it takes to go round the loop once, which finishes one part. It's made up of hand work, walking and waiting.
- A station's **hand time** is how long the operator works there, unloading, loading and starting the machine.
- Its **running time** is how long the machine then runs by itself. An operator who comes round again before it stops has to wait.
- The **takt time** is the cycle that would just keep up with orders. It's optional.

A **piece** is anything on the floor, and is either a station or an obstacle. A **study** holds two layouts: **Before** is the cell as it is today, and **After** is your proposal. There's no server, so the study is kept in your browser.

## Try it

Run this in the project's folder, and open http://127.0.0.1:8080. It needs Stet, and Node 22.15 or later.

    stet run --watch

The page opens with a made-up cell that grinds bearing rings, in which someone has already moved the washer. These steps make that proposal again.

1. Press **Reset to Before**, which is beside Add, and then **Reset**. The cycle is 57.0 s, which makes 63.2 parts an hour, with 36 steps in each cycle.
2. Click **Washer** on the floor. Type 4 as its left edge and 3 as its top edge, pressing Enter after each, and set "Operator stands" to "To the right". The cycle is now 54.0 s, which makes 66.7 parts an hour, with 31 steps.
3. Open the **Sheet**. It says "5 steps saved each cycle", "Output rises by 5.6%" and "The operator still sets the pace".
4. Choose **New**, and then "The example, as a U-shaped cell". The cycle is 46.0 s, and "Bore grinder sets the pace". Less walking can no longer raise output.

For your own cell, choose **New** and "An empty floor". In Before, add the pieces and drag them into place. Drag each number to where the operator stands, enter the times, and put the stations in order. Then try your ideas in After, and print the Sheet.

## What's proved

The brief's rules are proved for every layout that gets a loop, in its ordinary cycle and in the long cycle of each [occasional job](#occasional-jobs). They're written out in [promises.stet](site/src/rules/promises.stet).

- **The cycle is never shorter than any machine's hand time plus its running time.** The exception is a station that's marked "Job only", where just the job's hand time counts.
- **Work, walking and waiting add up exactly to the cycle.**
- **Every station in the cycle is visited in the stated order,** at its marked spot, and the loop returns to the first.
- **No route crosses a machine** or an obstacle, and the operator never comes nearer than 30 cm to one or to the floor's edge.

These are proved too.

- **Waiting.** The operator waits only if some machine needs the whole cycle, and then only at the first such machine. The chart's timetable fills the cycle with no gap, and gives each station its own hand time.
- **Walking.** The loop's length is the sum of its routes, each to the nearest centimetre. The walking time and the steps follow from that length, to the nearest tenth of a second and the nearest step. Each walk in the chart is right to within a tenth.
- **Jobs.** Each job has one long cycle, and its loss and the averages are worked out as this file describes. The average cycle is never shorter than the ordinary one, and without jobs the averages are the ordinary figures. Taking one job alone, N ordinary cycles plus its loss are time enough for the operator, and for its machine unless that's job only. Jobs whose 1/N add up to more than 1 get no figures.
- **No loop.** The reason that's given for having no loop is true. "No way" is proved of routes that bend only at the corners of the 30 cm margins.
- **Layouts.** Nothing overlaps or is off the floor, and a move or a floor size that fits isn't refused. Placing, removing or reordering a piece, or resizing the floor, leaves the other pieces alone. Storing a new After leaves Before alone.
- **Pairing.** No piece is paired with two, and the order of the pieces changes no pair. One that came over from Before is paired with its original. Any other is paired only with one of its kind and name that was added by hand, and always if that has its left and top edges.
- **Copying.** A copy changes or adds just one piece in After, or is refused and changes nothing, exactly as "Copying a correction to After" says, apart from a new station's place in the order. The piece stays paired, and copying twice is copying once.
- **Findings.** The sheet says that steps are saved or added, and that output rises or falls, exactly when that's so of the averages. The editor's heading and the sheet name exactly those who set the pace, in order, and the sheet says "still" or "now" by its rule.
- **What changed.** The list is empty only if both layouts have the same floor, pieces, spots, times, jobs, marks and order of work. It's empty while After follows Before.
- **Dots.** A piece that's put on a dot fits, and leaves a loop with the average walking that was promised. The average cycle is then shorter exactly if the dot said "More output", and is never longer.
- **Marks on the floor.** The stations' numbers are placed clear of each other and of the middle of every piece, and one that has room stays at its spot. There's a footprint for each step of the ordinary loop, and each is on a route. In playback, the operator is at the spot or on the route that the timetable gives.

The proofs say that an answer is right, and don't rule out an error that stops the page from giving one, though the route search is proved to end. They assume the claims of Stet's own library, and that the generic views in number_entry.stet, which the prover can't read, break no rule. Clearance and times are exact, but lengths along a route are worked out in floating point, in the claims too.

## What's only tested

No proof covers what's read from the fields, or what's drawn on the screen.

- Slow models check, on generated cells, that each route is the shortest, that there's really no way through when the page says so, and that the last two pieces of one name are paired. Acting out the laps checks the timetable, and that the average cycle with one job is right to within 0.1 s.
- Generated cells check each line of "What changed", where a copied station goes in the order, and that the other pieces stay paired. They also check typed sizes, a turn's slide, and that each number is placed near its spot.
- Cases worked out by hand check the sheet's amounts and table, "only more waiting", output, the verdict on the takt time, the advice, the graph, side trips and playback. They also check which reason for having no loop comes first, where a new piece goes, and which places are tried for dots.
- Page tests check what each control changes and what it says. They cover the mouse, an emulated finger, the keyboard, every field, undo, saving, files, the size of the numbers and labels, and the height of the example's printed sheet.

How plain the loop looks, page breaks in print, and that a study outlasts a browser that's really killed have only been tried by hand. The Undo in the browser's own menus hasn't been tried.

## How the page works

### Before and After

After follows Before until you change it. From then on it's a proposal, with its own places, times, jobs and order. **Reset to Before** asks first, and then drops the proposal. Walking speed, step length, shift and takt time belong to both layouts. The page opens in After if there's a proposal, and otherwise in Before.

### Moving and sizing pieces

The figures follow as you drag. A press on a piece or a standing spot only selects it, so long as it stays within 5 pixels of where it began, or 10 for a finger. Once it has gone further, it's a drag from where it began.

With a keyboard, Tab goes from piece to piece, Enter selects one, and the arrow keys move it. To take it past something that's in the way, type its left or top edge. An edge that's typed past the wall stops at it.

Typing a width or a depth never moves a piece's left or top edge, so one that would put it off the floor is refused. A turn may slide a piece back from the wall, and the page then says how far. The operator stands beside a side, so a spot that's past its end is at the end.

### Typing and undo

An entry is saved at Enter or on leaving its field. A field that refuses an entry says what it takes.

When Undo or Redo reverses or repeats a change to one layout, including a reset, the page shows that layout. It stays put on the Sheet, and for a shared setting or a replaced study.

In a field with unsaved typing, Ctrl+Z takes back all of that typing and nothing else. That includes an entry that was refused and is still there. Ctrl+Shift+Z brings it back, until you type again or leave the field, and does nothing while there's unsaved typing. Otherwise they do just what Undo and Redo do, except that Ctrl+Z in the middle of a drag cancels the drag.

### How the cycle is worked out

The cycle is the one that repeats once the cell has settled down, and nothing breaks down or runs short. Each station is visited once, unless it's job only. Its machine starts when the hand work ends, and has to stop before the next hand work begins. If machines tie for slowest, they're all named and tagged.

The operator walks in straight lines at one speed, so turning costs nothing, and the floor's edge is a wall. The 30 cm margin round each piece and each standing spot has square corners. So an aisle needs to be 60 cm wide, measured straight across or down the floor.

A layout gets an explanation and no figures if every station is job only, or else if the jobs' 1/N add up to more than 1, or else if some cycle has no room to stand or no way through.

### Occasional jobs

A station can have one job that's done once in N cycles, such as dressing a wheel. It has a name, a hand time and a running time. Select the station to add it, and it starts with no time, once in 10.

A station that's marked **Job only** keeps its number, but ordinary cycles pass it by. Only its job's hand time counts, and its other times are kept, shown as unused. Its side trip is drawn dashed, and it has no row in the chart. Removing the job takes the mark off.

- **The ordinary cycle** has no jobs. The chart, bars, playback, footprints and who sets the pace are about it.
- **A job's long cycle** is worked out by the same rules, with the job's times added to its station's. A job-only station is visited at its place in the order.
- **A job's loss** is its long cycle, less the ordinary cycle, less what's caught up later, and is never negative. What's caught up is the least of the ordinary cycle's wait, the long cycle's wait, and N − 1 times the station's spare time. That's the ordinary cycle less its own hand and running times, and a job-only station has none.
- **The average cycle** is the ordinary cycle plus each job's loss divided by its N. Only the total is rounded, to the nearest tenth, halves up. Output and the verdict on the takt time go by it.
- **The average loop** adds each side trip's extra length divided by its N, to the nearest centimetre. Steps and the distance in a shift go by it.

### Dots, advice and playback

Select a piece, and dots mark better places for it. A place that shortens the average cycle gets a "More output" dot, even if it lengthens the average loop. One that shortens just that loop gets an "Only less walking" dot, unless it lowers output. The button under the floor goes to the place with the most output, and of those, the least walking.

The graph shows output at the average cycle against the ordinary cycle's walking, and holds each side trip's extra walk as it is. "No layout beats" allows no walking in any cycle. If that would shorten the average, the advice says by how much, in place of saying that less walking can't raise output. Any other advice is about the ordinary cycle. **Play** shows the operator going round.

### Reading a large floor

The stations' numbers and the loop are enlarged to match the floor. In a window of 1440 by 900, the numbers are at least 10 pixels in size, on the sheet too. A number that would hide another, or the middle of a piece, is drawn beside its spot, with a line to it. Names aren't enlarged, so in the editor, point at a piece or Tab to it to see its name.

### The sheet

The sheet says who "still" sets the pace when every machine that it names also set the pace in Before, and the operator sets it in both layouts or in neither. Otherwise it says "now". Under each chart it says whether the takt time is met, as the editor does.

Its "Length of the loop", hand work, walking and waiting are the ordinary cycle's. It adds a row for the average cycle if either layout has a job, and one for the average loop if either has a side trip.

### Which piece is which

"What changed", the outlines of old places, "still" or "now", and copying all go by which piece in After is paired with which in Before. The order of work, and the order in which pieces were added, never count.

- A piece that came over from Before, with the proposal or by a copy, stays paired with its original, wherever it's moved and whatever it's called.
- Among pieces of one kind and exactly one name that were added to each layout by hand, those with the same left and top edges are paired first. If just one is then left in each layout, those two are paired.
- Otherwise the page doesn't guess, and the rest are listed as removed and added.

### Copying a correction to After

Once there's a proposal, a change in Before doesn't carry over by itself. Select the piece in Before and press **Copy to After**. The page stays in Before, and the copy is one step to undo, as a change to After. If it would change nothing, the page says so, and there's nothing new to undo.

- **If After has the piece,** it takes Before's name, size, times, job and "Job only" mark, and loses its job if Before's has none. It keeps its left and top edges and its place in the order. The operator stays as far along the same side, or at its end if it has become too short.
- **It may have been turned.** If one of the two is wider than it's deep, and the other is deeper than it's wide, the width and depth that are copied are swapped. So they never are if either is square.
- **If After doesn't have it,** it's added just as it is in Before, at the same place. A station follows the nearest earlier station in Before's order that After has, or goes first if there's none.
- **If it's unpaired, and After has an unpaired piece of its kind and name,** nothing is copied, and the page says to give them different names.
- **If it would overlap something in After, be off the floor or be a 41st piece,** nothing is copied, and the page says why. Nothing is moved to make room.

### Saving and sharing

**Download** writes the study to a file, and **Open** reads one. A study is checked each time that it's read, from a file or from the browser's storage. It's refused if pieces overlap, share an id or are off the floor, or if a number is out of range. If the browser's own copy is refused, the page says so, and offers it as a file until the next change.

## Limits

**Sizes and speed**

- A floor is 2 to 30 m each way, and holds up to 40 rectangles. Times are in tenths of a second, up to an hour each, and hand work takes at least 0.1 s. A job's N is from 2 to 1,000.
- Footprints aren't drawn for a loop of over 300 steps.
- With 40 stations and 40 jobs, a move can take about 0.2 s, and the dots about 20 s.

**Figures**

- Each job is costed alone, so the average of several is an estimate. It's too long if they're done in the same cycle.
- A job-only machine's running isn't timed, so one that's far too slow can still meet the takt time. The sheet doesn't say that its running was left out.
- A gap of up to 83 cm on a slant between two corners can be refused. If there's a way round, the loop takes that detour with no explanation.
- The dots move one piece at a time without turning it, on a grid of 30 cm, or wider on a large floor. They may miss the best layout.

**Pairing**

Give each piece that you add by hand a name of its own, the same in both layouts.

- If two of one name have both been moved, they're listed as removed and added. If they've changed places, each is taken for the other.
- One that's renamed in just one layout, even by a space at the end, counts as two pieces, and a copy then adds a second.
- Two different pieces that keep the page's own name, such as "Grinder", count as one, and a copy then overwrites the proposed one.

**Copying**

- A click on "Copy to After" straight after typing a long name can be lost, since the button moves as the name is saved. Press Enter first, and look for the message.
- A corrected place isn't copied, though the page says "After already has that." Move the piece in After too.
- A copy replaces any times that you proposed for the piece, even if only its name was corrected. It can also leave After with no loop. The page warns of neither.
- A correction that makes a wide piece deep, or a deep one wide, is taken for a turn.
- Copying a size that's too small can move After's standing spot, and copying the right size then doesn't move it back.

**Browsers**

- Stet's pages are experimental, and this one has been tried only in Chromium. It's in English only, though it takes Japanese names and full-width digits.
- A reload loses an entry that's still being typed.
- In Chromium on Linux, a cell whose name is 80 Japanese characters can't be downloaded, and the page says nothing.

## The code

    stet test           # runs the tests, which takes several minutes
    stet prove          # proves the claims
    stet release        # writes the site to site/dist

The program is in site/src, and starts at app.stet.

- **rules/** has plain functions and their claims, with the longer lemmas in rules/proofs/. A `Piece` that has a `Tending` is a station, and a tending may have a `Job`. `Outcome.of` turns a layout into a `Plan`, which has one ordinary `Lap` and another for each job. It claims all of promises.stet.
- **state/** has the page's vars. workspace.stet holds the open study, with the help of keeping.stet, history.stet and screens.stet. The controls change it through edits.stet, and outcomes.stet pairs and plans its layouts.
- **views/** draws them. floor_plan.stet serves both the editor and the sheet.

A number's limits are written once, in its type, as in `Within<2, 1000>`, and number_entry.stet takes its field's range and message from there. In a saved study, a tending is under the key "job" and a job is under "occasional", and those keys have to stay. After changing a type that's saved, run `stet accept` and commit saved/.

A file's tests are beside it. Page tests of a topic that spans several views, such as dragging or undo, are at the top of site/src. They open and read the page through helpers.tests, and a new field needs a row in typed_fields.tests.

The page uses Stet's own look and parts, except in three places.

- extra/zoomable pans by dragging and by the arrow keys, which here move machines, and wouldn't help on a printed sheet.
- extra/panes fills a fixed frame, and this page's columns have to stack on a phone.
- extra/data_table doesn't draw the order of work, since its rows can't be dragged into order.
