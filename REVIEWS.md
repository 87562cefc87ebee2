# Reviews

## 2027-01-08, at f391c6e
One small bug, in the drawing. I found no wrong figure, lost car or panic.

Keys are for the built program at 80×24 with the default seed, after Space `n`. "Run 60" is 60 dots.

### What I tried
- On a real terminal: the runs in the ticket's cases 1 to 6, a block that outlasts the comparison
  and Enter, and the README's four layouts, forgetting the baseline too.
- All flows at 3,600, with every bypass, signal and block on. Resizing, and 300× at 240×67.
- The builds from before and after `e` was added, side by side, with random changes and flows on
  eight seeds. All 40 screens were the same, but for the new key in the footer.
- 6,000 random actions at many screen sizes, checking each sign, count and trail line on the screen.
- Odd flows, such as `1E3`, `-5`, `1 000`, wide digits and pasted text. Negative and extreme seeds.

### Bug
**A trail can hide a digit of the count of cars beyond the map.** It takes a trail along a bypass
that has since been removed.
- Input: `b`, `d` → → `3600` Enter `d`, run 2, `t`, `b`, and run 120.
- Right answer: the south's count reads `+100`, as it does once Esc has put the trail away. It's
  how many cars are waiting beyond the map, so it has to be readable.
- What it did: it showed `+◆00`. The north does the same, where I saw `◆24` for `+24`. The queue
  beside the graph was right.

### For the owner to decide
These are deliberate, or allowed by NOTES.md, but could hurt a user.
1. **A full exit is common, and its laps swamp the table.** This is NOTES.md's open question. Run
   600, ← `e`, and run 60: South has 38 extra laps, against 22 without `e`. The table doesn't tell
   those from the laps that the markings cause.
2. **Going round a full exit can halt every road too.** NOTES.md gives that as the drawback of
   queuing on the ring. Run 600 and press ←, then six times press `e` and run 55. The outer lane
   fills with circling cars, and nobody can enter. 310 cars are out at 0:11:00, and 311 at 0:15:30.
3. **Tab is ignored in the flow form.** `d` `10` Tab `20` Enter sets one flow to 1,020, with no
   warning, where the student may have meant two flows. Should Tab move on, or be refused?
4. **One key loses work, with no question and no way back.** Enter on the comparison page replaces
   a layout that was never kept. In the flow form, `n` in a fresh cell wipes the run, and `q` quits,
   which loses the flows and the kept layouts. Keys also act unseen while the terminal is too small.

## 2027-01-08, a second review, at 79eab56
One more small bug, in a trail's wording. I found no wrong figure, lost car or panic. The code is
as it was for the review above, so that bug and those questions still stand. Keys are given as there.

### What I tried
- A compared hour against watching it, after `n` and with the comparison and the help opened midway.
  The eight delays agreed for six random seeds, layouts and sets of flows.
- The opening flows turned to each of the four roads. The starved entrance turns with them.
- An hour with all flows at 3,600, and then none. All 40,000 waiting cars got out. Ten hours at
  3,600 took 24 MB, and a change was still instant.
- 300× on terminals up to 640×200, where a key was answered within a quarter of a second.
- Keys under the help, over the form and over the comparison. Forgetting every layout, and keeping
  again. The mouse, editing keys in the form, 16 colors and NO_COLOR.
- Ctrl-C, SIGTERM, SIGHUP, closing the terminal and shrinking it to nothing, all while comparing.
  A terminal that stops taking output, and no terminal at all.

### Bug
**A trail says "can't get across" of a driver who's alone on the ring.** It takes a right turn from
the inner lane, and lasts for the second in which they enter.
- Input: set every flow to 0, but for 60 from south to east. Pick the south, `r`, run 35, `t`, run 5.
- Right answer: "on the inner lane". No other car is on the map, and this one has missed no gap.
  The student reads that line to learn whether her markings keep a driver from their exit.
- What it did: at 0:00:40 it said "#1 S→E bold, needs a 1s gap: 0 extra laps, 0s lost, can't get
  across". A second later, the car was on the outer lane.

### For the owner to decide
These are deliberate, or allowed by NOTES.md, but could mislead or hurt a user.
1. **A change that helps can show red.** Run 3,600, and press → `l`. East's delay at once reads 190
   in red, "was" 131, before a second has run, since it's what the queue had already lost. After
   300 more, that queue is down from 65 to 12, and it's still red, at 171. `b` `b`, which alters
   nothing, turns it red too. Should the color wait, or leave out delay from before the change?
2. **The comparison hides the laps of a road whose drivers never get out.** Set every flow to 0,
   but for 60 from north to east and 3,600 from west to east. Press ← `a` `k` `a` `k` `c`. A's North
   shows "-" for laps, like a road with no cars, and B's 0 isn't marked better. Watching A for an
   hour gives North 1,313 extra laps. Its delay of 1861 does show. Should that "-" be told apart?
3. **Taking time over the flow form replaces "was".** The traffic runs on, and at the opening speed
   two simulated minutes are 24 seconds. Run 3,600, Space, `d` `200` Enter, wait 26 seconds, and
   `150` Enter. East's "was" is now 203, from the half-entered flows, and the hour's 131 is gone.
4. **A second `x` forgets the baseline.** Keep four layouts, and press `c` → → → `x` `x`. D goes, and
   then A, because forgetting picks the baseline. There's no question, and no way back but to repaint.
5. **Backspace is ignored where the terminal sends it as Ctrl-H.** `d` `150` Ctrl-H `5` Enter sets
   1,505 in place of 155. Delete and Ctrl-U are ignored too, like Tab above.
