# Reviews

## 2027-01-08, at f391c6e
One small bug, in the drawing. I found no wrong figure, lost car or panic.

Keys are for the built program at 80×24 with the default seed, after Space `n`. "Run 60" is 60 dots.

### What I tried
- On a real terminal: the runs in the ticket's cases 1 to 6, a block that outlasts the comparison
  and Enter, and the README's four layouts, forgetting the baseline too.
- All flows at 3,600, with every bypass, signal and block on. Resizing, and 300× at 240×67.
- The builds from before and after `e` was added, side by side, with random changes and flows on
  eight seeds. All 40 screens were the same, but for the new key in the footer.
- 6,000 random actions at many screen sizes, checking each sign, count and trail line on the screen.
- Odd flows, such as `1E3`, `-5`, `1 000`, wide digits and pasted text. Negative and extreme seeds.

### Bug
**A trail can hide a digit of the count of cars beyond the map.** It takes a trail along a bypass
that has since been removed.
- Input: `b`, `d` → → `3600` Enter `d`, run 2, `t`, `b`, and run 120.
- Right answer: the south's count reads `+100`, as it does once Esc has put the trail away. It's
  how many cars are waiting beyond the map, so it has to be readable.
- What it did: it showed `+◆00`. The north does the same, where I saw `◆24` for `+24`. The queue
  beside the graph was right.

### For the owner to decide
These are deliberate, or allowed by NOTES.md, but could hurt a user.
1. **A full exit is common, and its laps swamp the table.** This is NOTES.md's open question. Run
   600, ← `e`, and run 60: South has 38 extra laps, against 22 without `e`. The table doesn't tell
   those from the laps that the markings cause.
2. **Going round a full exit can halt every road too.** NOTES.md gives that as the drawback of
   queuing on the ring. Run 600 and press ←, then six times press `e` and run 55. The outer lane
   fills with circling cars, and nobody can enter. 310 cars are out at 0:11:00, and 311 at 0:15:30.
3. **Tab is ignored in the flow form.** `d` `10` Tab `20` Enter sets one flow to 1,020, with no
   warning, where the student may have meant two flows. Should Tab move on, or be refused?
4. **One key loses work, with no question and no way back.** Enter on the comparison page replaces
   a layout that was never kept. In the flow form, `n` in a fresh cell wipes the run, and `q` quits,
   which loses the flows and the kept layouts. Keys also act unseen while the terminal is too small.
