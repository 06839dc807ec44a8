# A Mound That Breathes

This is a browser game about a termite mound, seen in cutaway. You begin with one stuffy chamber, and draw tunnels, walls and gardens for the workers to dig and build. Thin chimneys warm by day and cool by night, which drives air round any loop that they're part of. Fresh air grows fungus, fungus feeds workers, and more workers build higher. Seven goals lead up to a mound of 9 m that can weather a storm.

## Starting the game

The game is written in Stet, and needs that toolchain and Node. Run this command in the project's folder, and then open http://127.0.0.1:8080 in Chromium.

    stet run --watch

## Playing as far as the first goal

A first visit opens on a grown mound, which you can draw on freely. Your own first goal is to get a draft to a garden, and that takes a loop of tunnels.

1. Press **Start your own colony**. The queen lies under a small mound, between two gardens. Faint squares and circles show where the loop should go.
2. Choose **Wall**. Drag over the two squares on the left, and then over the two on the right.
3. Choose **Tunnel**. Start at the circle just above the queen, and drag along all the circles: up, across to the right, and down.
4. Wait about 15 seconds, while the workers dig and build. The page then says "Goal met: Get a draft to a garden".

The button **Draw it for me** does steps 2 and 3 for you. Either way, you end up with this mound:

        o o o       o  tunnel
      # o # o       #  wall
      # o # o       g  garden
      # o # o       Q  the queen
    ---------       -  the ground
        o   o
        o   o
    o g Q g o

The tunnel on the right is bare to the sky, so it's a chimney, while walls shelter the one on the left. Point at the chimney to read its draft. The air passes through the right garden but misses the left one, and the second goal asks you to mend that.

## What's proved, and what's only tested

The compiler proves the mound's main rules, for every mound. The air that enters a junction equals the air that leaves it, and a dead end gets no draft. No chamber is planted while a fresher one stands empty. Every pellet in the mound was dug from below. Workers build nothing but what was planned, and a storm takes exactly the tiles in its warning.

Most of those proofs say what can't happen, and not that anything gets done. Still air, idle workers and a page that gave no warnings would all pass. So it's only tested that loops turn, and that workers dig, build, plant and finish. What the page shows is only tested too, and so are the controls, the goals and most of saving. [The details](#the-proofs-and-tests-in-detail) come after the rules.

## The rules

### Controls

- Choose a tool (keys 1 to 4), and drag on the picture to draw. Escape drops a line that's half drawn.
- With the focus on the picture, the arrow keys move the cursor. Enter or Space draws a tile, and holding Shift draws as you go.
- Point at a tunnel to read its air, or at a wall to see where its pellets were dug.
- A mouse or a pen draws with its first click, and a stray finger doesn't drop its line.
- A day takes 48 seconds. P pauses, and F triples the speed.

On a touch screen:

- A finger's tap, which stays within one tile, only reads that tile. The caption adds "tap again to draw". As in any line, a slight wobble over the tile's edge doesn't count as leaving it.
- If the next touch on the picture is a tap on the same tile, it draws there. After that, a tap only reads again. Choosing a tool in between is fine, but changing mounds or starting over forgets the first tap.
- A drag over two or more tiles draws at once. If a second finger lands on the picture, the line is dropped, and no finger draws until they've all lifted.

### Pellets

- A tile of soil yields 4 pellets. A wall uses 3, and above the ground a tunnel uses 2 and a garden 3.
- Spare pellets wait on a heap. Neither the heap nor the queen's cell can be built on.
- If the workers can get at a plan, and it isn't out in the rain, the work only stops short of it when the ledger's spare pellets, wherever they lie, are too few to finish it. That goes for a plan that's drawn later, too.
- The workers choose which plans to finish. While there's digging or taking down to do, pellets go to the nearest site. After that they go to the tiles that lack least, and are taken off any half-built tile that can't be finished.
- Once nothing more can be finished, what's left is carried to the heap, and the work comes to rest.

### Food and workers

- A garden feeds up to 4 workers, and every 4 workers reach one tile higher.
- Unfed workers die off slowly, but not while they're carrying a pellet or planting.
- There are never fewer than 10 workers, or more than 150.

### Air

- Tunnels never open to the sky. As in a real mound, fresh air seeps through a chimney's skin. A little also spreads through still air, which isn't a draft.
- A chimney is a tunnel above the ground with sky beside it. A pocket of sky inside the mound is a hole right through it, open in front of the cutaway and behind. So a tunnel beside one is a chimney too.
- A loop needs a pillar inside it, and one side that's warmer than the other. Tunnels side by side are just a room, and a loop with no way to a chimney stays still.
- Warmth and draft move on every three minutes of the colony's clock, whatever the speed or the frame rate.
- Wisps are mint where the air is fresh, and pink where it's stale.

A dead end is a part of the mound that has **one way in, one tile wide, and no loop in it.** Behind that door it may be of any length and width, and may branch or open into rooms. No air moves anywhere in it. These two aren't dead ends:

- **A blind shaft whose mouth is two or more tiles wide.** That's a bay in the tunnel's side, and it keeps its draft. A passing draft dips in at one side of the mouth and out at the other, and fades with depth. Under the suggested first loop, at 15:00 on day 2, a shaft that's two wide reads 13, 3, 1 and none, row by row. Give it a mouth of one tile, and every row reads none.
- **A loop that's joined to the nest by one passage.** It can turn by itself, though that passage gets no draft.

### Planting

- Each empty chamber gets a planter of its own. A worker is a planter from setting out until its chamber is planted, or it gives up. No chamber has two, and no planter carries a pellet.
- Planters carry a white tuft of fungus. Pointing at an empty chamber that has one adds "a worker will plant it", even under a plan.
- A worker with no load that has ended its job or its stroll sets out for the freshest chamber that has no planter, before any other work. It only does so if that leaves at most half of the colony, rounded down, as planters. If other workers then starve, the planters may be more than half for a while.
- The freshest empty chamber is planted first. A crop only appears where its planter is, so one that arrives early waits there until no fresher chamber is empty. Of two that tie, the higher goes first, and then the one on the left.
- All whose turn has come plant in the same moment. So once the last chamber is made and each has a planter, the lot takes no longer than the longest of their walks, plus three seconds.
- If a chamber falls or becomes another tile, its planter goes back to other work. A plan alone doesn't call it off. A planter whose way is broken gives up too, and its chamber gets a planter afresh.
- If the air changes, so that the freshest chamber has no planter and no more may set out, the planter that's waiting in the stalest air gives up to make room. The one that has waited longest is let off for a day, and after that is the first to go. That keeps them from all chasing the air as it turns through the day.
- In a colony that came about by play, every chamber is planted in the end.

### Storms

- A storm strikes once, at 15:00 on every third day, and it rains until 21:00. Day 3's comes from the left, day 6's from the right, and so on by turns.
- Storms follow the colony's clock, so pausing holds them. No reload, change of speed or second tab skips one or makes it strike twice.
- Warmth, draft and freshness follow their usual rules throughout.
- The grown mound has storms too. Left alone, it loses something in each, and rebuilds it all before the next.

#### What falls

- In each row above the ground, the storm strikes only the first built tile from its side. Plans, loose pellets and the heap give no shelter.
- A struck wall stands. A struck tunnel or garden breaks, unless it's at most 5 m up and has a built wall on one of its four sides. A hole that was filled in under it is such a wall, and soil isn't.
- All rows are judged together, on the mound as it stands at that moment. Then whatever isn't joined to the ground falls too, even walls. Nothing falls below the ground.
- A fallen tile's pellets drop straight down, to the first tile that still stands or to the ground, and become spare. Its crop is lost. Workers are unhurt, and keep their loads.

#### Repairs

- Each fallen tile leaves an ordinary plan to rebuild it, which Erase can cancel and which may be out of reach. If the player had planned another tile there, their plan stays instead. If it was to be taken down, no plan is left.
- While it rains, nothing is built, changed or taken down above the ground. Every plan there says "Waiting for the rain to stop.", whatever else it lacks.
- Carrying, planting and work underground go on. Pellets are laid ready at the plans that wait, but if they're scarce, work underground has them first.

#### The warning and the report

- The next storm's day and side, and how many tiles it would take now, are always by the clock.
- For the 24 hours before it strikes, exactly those tiles are marked, each with a striped border and a warning triangle.
- At any time, pointing at such a tile says why it would fall: no wall beside it, too high to go unsheltered, or held up by a tile that will fall. A struck tile above 5 m is said to be too high, with or without a wall.
- From the strike until midnight, the page says how many tiles fell, or that the mound held.
- The report, and the notice of why work is held up, have a strip of their own under the picture. It's there even when it's empty, so they cover nothing and move nothing.

#### The seventh goal

The last goal is met when, with the other six already met, a storm takes nothing from a mound that has a draft at 9 m as it strikes.

### Saving

- Your colony is saved in the browser, and the grown mound isn't.
- It's saved every three seconds, at each stroke or pause, as a storm strikes, and when the page is hidden or closed.
- A save keeps the air and the next worker's hatching exactly, so the draft goes on as it was. For a mound with no work in hand, a reload at any hour neither costs the seventh goal nor wins it.
- Jobs aren't saved. After a reload, planters set out afresh, and the pellets that were being carried are on the heap.
- The chart starts afresh too, and only the tab that ran a storm has its report.
- A save that's past a storm's 15:00 isn't struck by it, whichever version of the game made it.
- An older save may not say how warm the tunnels were. It opens in still air, or with a head start if it was made in the last hour before a storm.

#### Other tabs, and Back

- If the colony is open in two tabs, one pauses and follows the other. Unpausing it makes it the one that runs.
- A page that you come back to, by Back or otherwise, shows the colony that was saved last, even if that one was started over. If another page saved it, this one is paused and says so, as a follower is, even if the other has since closed.
- A page looks for a save that it has missed before it makes any of its own.

#### Broken and edited saves

- A save is refused if its numbers are out of range, its pellets don't pay for its tiles, or it has no room for the queen or the heap.
- If a save can't be read, or is refused, the page opens on the grown mound and says "Your saved colony couldn't be opened."
- **Start your own colony** then asks before it replaces that save. Until the player agrees, nothing that they do in that tab alters it.
- If another tab saves a good colony meanwhile, the notice goes, and the button leads to that colony with no question. A tab that's already playing a colony goes on saving it, and so does one that comes back to it from a visit to the grown mound.
- A save that's edited by hand may award itself goals, workers or crops, or leave a tile floating, so long as it can't make pellets or break the page. No pellet is fetched for or from a part that it cuts off from the surface, until the player joins it up. An empty chamber there that no worker can get to holds up the planting of staler ones. A floating tile falls in the next storm, and the warning counts it as held up by a tile that will fall.

### The screen

A phone that's held sideways has a layout of its own. In a window from 640 by 280 to 932 by 430, the whole picture, the caption and all four tools show without scrolling, and the picture takes at least three fifths of the height. The tools, the clock and the forecast are beside the picture. Every other button is in the panel under them, which a swipe scrolls without drawing. That layout is used from 540 to 1,000 pixels wide, and up to 480 high.

If the browser's graphics restart, the whole picture is back in the first frame after it's restored, even while the game is paused.

## Limits

- Stet's pages are experimental, and the game has only been tried in Chromium. Touch and the pen have only been tried on an emulated screen, and nothing has been tried with a screen reader.
- The letter keys, P and F, need a Latin layout.
- With no GPU, the largest mound draws at about 20 frames a second, and at about 2 while all of it is being erased.
- A plan that stands on one which can't be paid for can say "The workers will see to it." The plan under it and the notice do say "Out of pellets".
- A plan beside an edited save's floating tile also says "The workers will see to it.", though they can't get there.
- Planting a long row of chambers is slow, with most workers idle: 21 in a new colony take about a minute and a half. With far more chambers than planters it can take many minutes, since each new crop changes which is freshest, and that one may need a new walk.
- Hatching goes by frames. If the 120th worker, who meets the sixth goal, hatches within a moment of a storm's strike, the frames decide which comes first, with or without a reload.
- If an older save with no warmth in it was made in the last few hours before a storm, a very faint draft can cost the seventh goal or win it.
- After a broken save of several megabytes is replaced, there may be no room to save the new colony. The page says so.

## The proofs and tests in detail

    stet prove
    stet test           # the page tests need Chromium
    stet test --scripts # also tries Back, a pen, a right click and a graphics restart

The middle column holds for every mound, and its claims are in site/src/rules. A rule or a sentence marked † is proved only of the function that works it out. That the game asks that function, gives it the right facts and uses its answer is only tested.

| Rule | What's proved | What's only tested | Files |
|-|-|-|-|
| Air entering a junction equals the air leaving it | It does so exactly, in every cell. What leaves one cell enters the next, and none passes through a wall. Any part of the mound lets out as much as it lets in. | The draft's strength and direction. | draft, dead_ends, colony |
| Dead ends get no draft | No air moves in any cell of a dead end. For the proof, "no loop" means that its walls are all in one piece. Nor does air go through any part's only way in, if that's one tile wide, whatever is behind it. | How a draft fades in a wider mouth. | dead_ends, maze |
| Workers plant the freshest empty chamber first | No chamber is planted while a fresher one stands empty. A planter that's ready in its chamber doesn't wait once its turn has come.† The grown mound and a restored save start with their crops in place. | Which of two that tie goes first, how long planting takes, and that every chamber is planted in the end. | gardens, planters, colony |
| Planters | No chamber has two planters, and no planter carries a pellet. A crop only appears in a chamber that has its own planter in it. No planter is left with a chamber that's gone or planted. Their number never rises to more than half of the workers. | That each chamber gets one, and which one gives up. | planters, colony, worker |
| Every pellet in the mound was dug from below | Each pellet is in one place, and is out of the ground exactly when there's a hole where it came from. Every wall, and every tile above the ground, is made of pellets, and has all of them. A carried pellet has exactly one worker under it, and no worker holds any other. The ledger adds up: dug = built in + carried + spare. | How many pellets each tile takes, and that each of the ledger's four figures is the true count. | earth, colony |
| There are 10 to 150 workers | Hatching and starving never take a colony past those limits. | How many a garden feeds, and how fast they hatch and starve. | colony |
| Workers build what was planned | A stroke only changes the plans under it, and never asks for another tile than its own.† Unless a storm takes it, a tile only changes to what was planned there. Nothing is built on the queen's cell or the heap, and nothing new above the workers' reach. A tile that's already up there can still be changed or taken down. | That a stroke does leave a plan. | works, colony |
| "Out of pellets" agrees with the ledger | A plan's caption only says so if the ledger's spare and carried pellets together are too few to finish it.† The notice never says that work has stopped while there are enough for a plan that needs them, if it's in reach, has a footing and isn't out in the rain.† | That the notice gives the right reason, and that workers use the last pellets and then rest. | holdups |
| Only a tunnel is a chimney | A cell counts as a chimney exactly if it's a tunnel above the ground, with sky or the grid's edge beside it.† | What a chimney does to its air. | weather |
| The chart shows a chimney's draft † | A new sample is zero exactly if no chimney has a draft. Otherwise it's the draft of one that has. | Which chimney it follows, and whether it shows up or down. | breaths |
| A storm takes exactly the tiles in the warning | At 15:00 on every third day, the tiles in the warning become sky, and the storm changes no other. None strikes at any other time. | Which side it comes from, and that it strikes just once through reloads and two tabs. | colony, weather |
| What falls † | A tile breaks exactly if [the rules for storms](#storms) say so, and for the reason given. Any other only falls if it's off the ground and touches no tile that stands. None falls below the ground, and no piece is left floating. | That the warning, and so the storm, takes these tiles. | damage |
| A storm makes and destroys no pellet | The same pellets are out of the ground after it, and the workers and their loads are as they were. The rules above for pellets and air still hold. | Where the pellets land. | colony, earth |
| Repairs | After a storm, each cell is, or is planned to be, just what it was going to be before. Workers change no tile above the ground from 15:00 to 21:00 on a storm's day. A plan is said to be waiting for the rain exactly if it's above the ground then.† | That the other work goes on in the rain. | works, colony, holdups |
| A reload keeps the colony | If a save is restored, it has the goals, time, number of workers, walls, tunnels and garden chambers that were saved. | That the game's own saves are accepted, that they keep plans, crops, pellets, air and hatching, that a reload doesn't change the seventh goal, and that they get to the browser's storage and back. | saved |

One more claim, in site/src/app.stet, guards a save that can't be opened. A new colony is only started if the player has said yes to a question, or the page has checked for such a save and found none. That the check is right, and that nothing else alters such a save, are only tested. So is that a good save isn't replaced without asking.

The proofs say nothing about a call that panics or never ends. The claim in app.stet assumes that a page behaves as Stet's experimental model says, and the others assume nothing more.

Two things are checked as the game runs, and the proofs take over from there. A save is checked for the faults that have it [refused](#broken-and-edited-saves). A colony is checked as it's made, to have 10 to 150 workers, room for the queen and the heap, and no pellet in the air.

These are only tested as well:

- **The air:** how it freshens and goes stale, and that a loop doesn't stir one that it shares no air with. A plain flood fill over random tunnels checks where air can move.
- **The work:** the workers' routes, that they leave nothing floating, and the other reasons why work is held up. Random games are played until the work stops, and checked against the ledger.
- **Goals and storms:** when the goals are met and that they can be, and that the grown mound recovers from its storms. A slow model checks what storms take from random mounds.
- **Saving:** that two tabs share a colony, and that the newest save is kept through Back and other tabs. Random games are saved and restored after each stroke. Random mounds meet a storm with and without reloads, at random frame rates, and have to have the same draft in every tile.
- **The page:** that a drag or a key becomes the right stroke, what taps and fingers do, the layout on a phone, the picture's return after a graphics restart, and that the camera keeps every plan in view.

## The code

site/src/rules has the simulation, with no vars or views, and colony.stet is the place to start. site/src/paint draws it on the canvas. The page's views are in site/src, beside the files that run it:

| File | What it does |
|-|-|
| game.stet | It runs the colony that's on show. |
| saving.stet | It saves the player's colony, and follows other tabs' saves. |
| home.stet | It changes mounds, starts over, and asks before a broken save is replaced. |
| brush.stet | It turns pointers and keys into strokes, by the rules in rules/gestures.stet. |
| suggestion.stet | It works out which tiles of the suggested first loop are still to be drawn. |

Tests are beside the code, in files that end in .tests. Helpers that several of them share have files of their own, such as playing.tests for the page.

The page uses Stet's look, icons, dialog, toasts, tooltips and shortcuts. It leaves out extra/zoomable, since dragging and the arrow keys are needed for drawing, so the camera frames the mound, its plans and the keyboard's cursor by itself. It also leaves out extra/undo, since workers act on a plan at once, and going back would rewind the whole colony. Erase does that job. A storm's report isn't a toast, so that it stays while the game is paused.
