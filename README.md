# Work Cell Walking Loop

A page for laying out a machine cell that one operator tends. It turns their footsteps and waits into a cycle time, and shows whether moving a machine will raise output or only make them wait.

It's written in Stet, whose pages are experimental, and has been tried only in Chromium. There's no server: the study is kept in the browser, and can be passed on as a file.

    stet run --watch    # serves the page, and needs Node 22.15 or later
    stet test           # runs the tests
    stet prove          # proves the claims
    stet release        # writes the site to site/dist

## Using it

It opens with a made-up cell that grinds bearing rings. **New** gives you an empty floor.

1. In **Before**, add machines and obstacles, and drag them to where they are today. Drag each number to where the operator stands. Enter the hand and running times, and put the stations in order.
2. In **After**, try your ideas. The loop, the figures and the charts follow as you drag. Select something, and dots mark the places where it would raise output, or only save walking. **Play** shows the operator going round.
3. Print the **Sheet**, which has both layouts, the steps saved, and who now sets the pace.

After follows Before until you change it. From then on it has its own places, times and order, until you reset it. Walking speed, step length, shift and takt time belong to both.

## The rules

These are proved for every layout that gets a loop, mostly in [plan.stet](site/src/rules/plan.stet) and [cycle.stet](site/src/rules/cycle.stet).

- The cycle is never shorter than any machine's hand time plus its running time.
- Work, walking and waiting add up exactly to the cycle. There's waiting only if some machine needs the whole cycle.
- Every station is visited in the stated order, and the loop returns to the first.
- No route crosses a machine or an obstacle, or comes nearer to one than 30 cm.

It's also proved that nothing in a layout overlaps or is off the floor.

The rest is only tested.

- A route is found whenever there is one, it's the shortest, and its length is right. This is compared with a slow search of generated floors.
- The waiting is charted at the right machine. This is compared with acting out sixty laps.
- The standing spots, steps, output, suggested places, wording and drawings are checked against cases worked out by hand.
- Dragging, typing, undo, saving and files are tried by page tests.

## What it assumes

The brief leaves these open.

- The cycle is the one that repeats once the cell has settled down. It finishes one part, and nothing breaks down or runs short.
- Each station is visited once a cycle. Its machine starts when the hand work ends, and has to stop before the next hand work begins.
- The operator walks in straight lines at one speed, so turning costs nothing. The floor's edge is a wall. The 30 cm margin has square corners, and an aisle needs 60 cm.
- A layout with nowhere to stand, or no way through, gets an explanation and no figures.
- If machines tie for slowest, they're all tagged, and the wait is at the first of them.
- Times are in tenths of a second, up to an hour each, and hand work takes at least 0.1 s. A floor is 2 to 30 m each way, and holds up to 40 rectangles.
- Suggested places move one thing at a time without turning it, on a grid of 30 cm, or wider on a large floor. They may miss the best layout.

## The code

In site/src, rules/ has plain functions and their claims, state/ has the page's vars, and views/ draws them. Tests are beside what they test.

It uses Stet's look, icons, tabs, menus, dialogs, toasts, tooltips, shortcuts, file button, data table, sortable list and undo history. Three parts were left out where they might have fitted:

- extra/zoomable pans by dragging and by the arrow keys, which here move machines.
- extra/panes fills a fixed frame, and this page's columns have to stack on a phone.
- extra/data_table draws the sheet's table but not the order of work, since its rows can't be dragged into order.
