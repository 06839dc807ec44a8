# A Mound That Breathes

A game about a termite mound, seen in cutaway. You begin with one stuffy chamber, and draw tunnels, walls and gardens for the workers to dig and build. Thin chimneys warm by day and cool by night, which drives air round any loop that they're part of. Fresh air grows fungus, fungus feeds workers, and more workers build higher. Six goals lead up to a mound of 9 m.

It's written in Stet, whose pages are experimental. It has only been tried in Chromium.

    stet run --watch    # serves it on port 8080
    stet test           # the page tests need Chromium
    stet prove

## How to play

A first visit opens on a grown mound, which you can draw on freely. Press **Start your own colony** to begin. Your colony is saved in the browser, and the grown mound isn't.

- Choose a tool (keys 1 to 4), and drag on the picture. Escape drops a line that's half drawn. With the focus on the picture, the arrow keys and Enter draw too.
- Point at a tunnel to read its air, or at a wall to see where its pellets were dug.
- Wisps are mint where the air is fresh, and pink where it's stale.
- P pauses, and F triples the speed. A day takes 48 seconds.

## The rules

These are proved, for every mound. The claims are in site/src/rules.

| Rule | What's proved | File |
|-|-|-|
| Air entering a junction equals the air leaving it | It does so exactly, in every cell. What leaves one cell enters the next, and none passes through a wall. | draft.stet |
| Dead ends get no draft | If a part of the mound has only one way in, no air moves through that way, whatever the part's size or shape. | dead_ends.stet |
| Workers plant the freshest empty chamber first | Planting is refused while a fresher chamber stands empty, and one empty chamber is always accepted. That workers go and plant it is only tested. | gardens.stet |
| Every pellet in the mound was dug from below | Each pellet is in one place, and is out of the ground exactly when there's a hole where it came from. Every tile has all of its pellets, and dug = built in + carried + spare. That each carried pellet has a worker under it is only tested. | earth.stet |

The proofs say nothing about a call that panics.

Everything else is only tested: the draft's strength and direction, how air freshens and goes stale, the workers' jobs, that nothing is left floating, saving, that the goals can be met, and what the page shows.

## Where the brief was silent

- Tunnels never open to the sky. As in a real mound, fresh air seeps through a chimney's skin. A little also spreads through still air, which isn't a draft.
- A loop needs a pillar inside it, and one side that's warmer than the other. Tunnels side by side are just a room, and a loop with no way to a chimney stays still. A loop that's joined to the nest by one passage can turn by itself, but that passage gets no draft.
- A tile of soil yields 4 pellets. A wall uses 3, and above the ground a tunnel uses 2 and a garden 3. Spare pellets wait on a heap. Neither the heap nor the queen's cell can be built on.
- A garden feeds up to 4 workers, and every 4 workers reach one tile higher. Unfed workers die off slowly. There are never fewer than 10, or more than 150.
- If the colony is open in two tabs, one pauses and follows the other.

## The code

site/src/rules has the simulation, with no vars or views, and colony.stet is the place to start. site/src/paint draws it on the canvas. The files in site/src have the page's state (game.stet and brush.stet) and its views.

The page uses Stet's look, icons, dialog, toasts, tooltips and shortcuts. It leaves out extra/zoomable, since dragging and the arrow keys are needed for drawing, so the camera frames the mound by itself. It also leaves out extra/undo, since workers act on a plan at once, and going back would rewind the whole colony. Erase does that job.
