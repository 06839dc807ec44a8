# Reviews

## 2027-01-08, of fd18e93

One bug, which loses saved play. I found no case that breaks a proved rule.

### The bug: the browser's Back button puts an old colony over a newer save

**Input,** in Chromium, with the site from `stet build`:

1. In tab A, press **Start your own colony**, and leave it running for a second.
2. In tab A, go to another address on the same site. The game's own `/index.html` or `/?from=mail` will do, and so will a plain page.
3. Open the game in tab B. Press **Draw it for me** and **Triple speed**, and play for 8 seconds. It shows Day 1, 21:00, Goal 2 of 7, and 36 dug = 36 built in.
4. Close tab B, and press the browser's Back button in tab A. Then reload.

**Right answer.** Tab A shows the colony as tab B left it. README.md says that a colony is saved when its page is closed, and that of two tabs, one follows the other.

**What it did.** Tab A ran on from where it had been left, and saved that, with no notice. After the reload it showed Day 1, 09:00, Goal 1 of 7, and 28 dug = 18 built in. All that tab B had played was gone. If tab B is left open instead, running or paused, it's thrown back to the old colony too, so no copy is left.

It happened in all 18 tries, in windows of three sizes. Each time, Back brought the page out of the browser's back/forward cache, and didn't load it afresh. Nothing was lost when step 2 went to another site (15 tries), when step 3 was played in tab A itself (17), or when tab A was only hidden or frozen (2).

### For the owner to decide

These are gaps that README.md or an earlier closing note already names. I tried each, and don't count them as bugs.

1. **Should a row of chambers take longer than it did before there were many planters?** In a new colony, 21 chambers in a row, from under the queen to the right edge, are dug and planted in 86 s. At 765babe that took 46 s, and a tunnel there takes 23 s. On the grown mound, a row of 11 takes 61 s, where it took 30 s, and the workers are idle for 84% of that time. Other shapes got quicker: a row of 41 takes 96 s, where it took 154 s.
2. **Is planting fast enough when there are far more chambers than planters?** With 14 workers and the first loop, a block of 41 by 4 chambers is dug in 34 s and planted after 5 minutes. In a new colony, making all the soil into chambers takes 18 minutes, and the digging is over in 77 s.
3. **Should a hand-edited save with a floating tile be refused?** A floating empty chamber with the freshest air kept all four chambers below it unplanted until day 3's storm took it. A plan beside it says "The workers will see to it.", though they can't get there.
4. **Is it all right that the page crawls while the largest mound is changed?** With every cell built or dug, 150 workers and no GPU, it draws 20 frames a second. With the whole mound being erased, that falls to 2, and the clock runs at half speed.
5. **Should replacing a huge broken save leave room for the new one?** With 4 MB of junk as the save, **Replace it** starts a colony that can't be saved. The page does say so.

### What I tried

- **The rules, in 360 random games** over the whole grid, from a new colony and from the grown mound, through storms. Every chamber was planted in the end. In 160 of them, with reloads, air balanced in every cell, blind tips were still, nothing floated, and the ledger matched the loads. In the other 200, the workers came to rest, and left no plan that they could reach and pay for.
- **Planting** in 40 colonies with a loop at each edge, and in rows and blocks of up to 409 chambers. In the 15 that I timed, the last lot took no longer than the longest walk plus three seconds.
- **The grown mound,** left alone for 60 days at four frame rates. It lost something in each storm, and rebuilt it before the next.
- **The page, in Chromium:** the shortcuts after a button goes or is disabled, Escape during a line, letting go outside the picture, two tabs, Back, and the storm's report at 1280 by 800, 830 by 500 and 320 by 640.
- **Ten hand-edited saves,** with extreme numbers, repeated entries, invented pellets and a plan on every cell. None made pellets or broke the page.

I didn't try a touch screen, or any other browser.

## 2027-01-08, of a8e07cf

Four bugs, all seen in Chromium with the site from `stet build`. None loses a save or breaks a proved rule. The code hasn't changed since the review above, so its Back bug is still open.

### Bug 1: on a phone held sideways, a swipe can't reach the tools

**Input.** Open the page on an emulated touch screen of 800 by 280, which is about what a phone 360 wide has left under its address bar. Swipe up.

**Right answer.** The player can get to the tools and to **Start your own colony**, or can at least see that they're there.

**What it did.** The picture filled the window, with no tool, caption or Start button in sight. Swipes at the left, middle and right didn't scroll at all. In the player's own colony, the swipe drew a tunnel up through the mound's wall, and the workers built it. Only a swipe that began on the small clock moved the page, by 19 pixels. It was stuck at 740 and 640 by 280 too, and at 800 by 300. At 800 by 320, a swipe from the bottom edge scrolled.

### Bug 2: the ground and the mound vanish when the browser's graphics restart

**Input.** Run Chromium with an accelerated canvas (`--use-angle=swiftshader --enable-unsafe-swiftshader --ignore-gpu-blocklist --enable-gpu-rasterization`). Press **Start your own colony**, and then restart the GPU process with DevTools' `Browser.crashGpuProcess`. That stands in for a graphics driver's reset. The canvas gets `contextlost`, and then `contextrestored`.

**Right answer.** The whole picture comes back once the canvas is restored.

**What it did.** The sky, workers and fungus came back, but the soil, walls and tunnels didn't. The termites walked in the dark, with the sun showing underground. It happened in all 4 tries, and was still so after 30 seconds. Building a tile, resizing the window or reloading brought them back.

### Bug 3: a reload can cost the seventh goal

**Input.** A save with six goals met and 10 workers, at 09:00 on day 3, which I wrote by hand. Its mound is one plain loop. Columns count from the queen's, and level 1 stands on the ground.

- Tunnels in columns 0 and 2, from level -2 to 18, joined by a tunnel in column 1 at levels -2 and 18.
- Walls in column 1 at levels 1 to 17, in column -1 at levels 8 to 18, and in column 3 at levels 5 to 18.
- To pay for it, a tunnel in column 0 at level -3, and right across at levels -4 to -6.

Reload at about 14:30, and wait for the storm.

**Right answer.** "Every goal is met", as in all 3 runs with no reload, where the top read "draft 1 in, 1 out" as the storm came. README.md says "a reload can't cost the seventh goal".

**What it did.** In all 3 runs, the top read "no draft", and the page said "The mound held." but stayed on Goal 7 of 7. It takes a very faint draft. Run through the rules alone, a reload cost the goal in 6 of 1,254 pairs of a plain loop and a storm, and in 2 it won a goal that wasn't earned.

### Bug 4: a plan that's stuck for pellets says "The workers will see to it."

**Input.** In a new colony, draw Tunnel in column 3 at level 1, Wall in column 4 at levels 1 to 3, and Tunnel on top of that at level 4. When the work stops, at 28 = 26 + 0 + 2, point at the top tunnel.

**Right answer.** "Out of pellets", or at least no promise. It can only stand on the third wall, which the two spare pellets can't finish. With none to spare, such a plan does say "Out of pellets".

**What it did.** It said "Planned tunnel · The workers will see to it.", and still did on day 3, with nothing more built. The wall under it and the notice both said "Out of pellets".

### For the owner to decide

1. **Should a finger be able to read a tile without drawing on it?** The caption says "Point at a tunnel to read its air", but on a touch screen every touch draws. With the starting tool, one tap on a garden turned it into a tunnel within 4 seconds, and its crop was lost. A pinch to zoom drew four tunnels, and didn't zoom.
2. **Should a tab that follows another show the draft?** While the running tab read "22 °C · draft 23 in, 23 out" in a chimney, its follower read "27 °C · no draft" there, and "No chimney is drawing." README.md only says that the draft starts afresh after a reload.

### What I tried

I looked where the review above didn't. Apart from what's listed, these were fine.

- **Touch,** emulated: taps, swipes, a pinch, and turning the phone, in nine sizes of window.
- **The browser:** storage blocked altogether, windows down to 150 high, double clicks on the Start and Back buttons, and a held Shift and arrow with Erase. Over 11 days of the grown mound at triple speed, memory stayed near 7 MB.
- **Keys:** Caps Lock, the number pad and shifted digits work. P does nothing on a Russian layout, which I don't count.
- **Two tabs:** visiting the grown mound from the follower, and canceling or accepting **Start over** there.
- **Reloads before a storm,** in the 1,254 cases above and in 500 random towers with rooms, of which one more lost the goal.
- **600 random games with scarce pellets.** In all 468 that came to rest with plans left, the rules gave a reason for the notice.

I didn't try a real phone, a screen reader, or any other browser.
