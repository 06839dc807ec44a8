# Reviews

## 2027-01-08, of fd18e93

One bug, which loses saved play. I found no case that breaks a proved rule.

### The bug: the browser's Back button puts an old colony over a newer save

**Input,** in Chromium, with the site from `stet build`:

1. In tab A, press **Start your own colony**, and leave it running for a second.
2. In tab A, go to another address on the same site. The game's own `/index.html` or `/?from=mail` will do, and so will a plain page.
3. Open the game in tab B. Press **Draw it for me** and **Triple speed**, and play for 8 seconds. It shows Day 1, 21:00, Goal 2 of 7, and 36 dug = 36 built in.
4. Close tab B, and press the browser's Back button in tab A. Then reload.

**Right answer.** Tab A shows the colony as tab B left it. README.md says that a colony is saved when its page is closed, and that of two tabs, one follows the other.

**What it did.** Tab A ran on from where it had been left, and saved that, with no notice. After the reload it showed Day 1, 09:00, Goal 1 of 7, and 28 dug = 18 built in. All that tab B had played was gone. If tab B is left open instead, running or paused, it's thrown back to the old colony too, so no copy is left.

It happened in all 18 tries, in windows of three sizes. Each time, Back brought the page out of the browser's back/forward cache, and didn't load it afresh. Nothing was lost when step 2 went to another site (15 tries), when step 3 was played in tab A itself (17), or when tab A was only hidden or frozen (2).

### For the owner to decide

These are gaps that README.md or an earlier closing note already names. I tried each, and don't count them as bugs.

1. **Should a row of chambers take longer than it did before there were many planters?** In a new colony, 21 chambers in a row, from under the queen to the right edge, are dug and planted in 86 s. At 765babe that took 46 s, and a tunnel there takes 23 s. On the grown mound, a row of 11 takes 61 s, where it took 30 s, and the workers are idle for 84% of that time. Other shapes got quicker: a row of 41 takes 96 s, where it took 154 s.
2. **Is planting fast enough when there are far more chambers than planters?** With 14 workers and the first loop, a block of 41 by 4 chambers is dug in 34 s and planted after 5 minutes. In a new colony, making all the soil into chambers takes 18 minutes, and the digging is over in 77 s.
3. **Should a hand-edited save with a floating tile be refused?** A floating empty chamber with the freshest air kept all four chambers below it unplanted until day 3's storm took it. A plan beside it says "The workers will see to it.", though they can't get there.
4. **Is it all right that the page crawls while the largest mound is changed?** With every cell built or dug, 150 workers and no GPU, it draws 20 frames a second. With the whole mound being erased, that falls to 2, and the clock runs at half speed.
5. **Should replacing a huge broken save leave room for the new one?** With 4 MB of junk as the save, **Replace it** starts a colony that can't be saved. The page does say so.

### What I tried

- **The rules, in 360 random games** over the whole grid, from a new colony and from the grown mound, through storms. Every chamber was planted in the end. In 160 of them, with reloads, air balanced in every cell, blind tips were still, nothing floated, and the ledger matched the loads. In the other 200, the workers came to rest, and left no plan that they could reach and pay for.
- **Planting** in 40 colonies with a loop at each edge, and in rows and blocks of up to 409 chambers. In the 15 that I timed, the last lot took no longer than the longest walk plus three seconds.
- **The grown mound,** left alone for 60 days at four frame rates. It lost something in each storm, and rebuilt it before the next.
- **The page, in Chromium:** the shortcuts after a button goes or is disabled, Escape during a line, letting go outside the picture, two tabs, Back, and the storm's report at 1280 by 800, 830 by 500 and 320 by 640.
- **Ten hand-edited saves,** with extreme numbers, repeated entries, invented pellets and a plan on every cell. None made pellets or broke the page.

I didn't try a touch screen, or any other browser.
