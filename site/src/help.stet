// A button that opens the rules and the keys.
import widgets/dialog
import widgets/shortcuts
import ./commands

pub view Help() {
  var is_open = false

  <button class="link" on.click={@is_open = true}>"How it works"</button>
  if @is_open {
    <dialog.Dialog aria-label="How a mound breathes" on.close={@is_open = false}>
      <h3 tabindex="-1" autofocus>"How a mound breathes"</h3>
      <Rules/>
      <p>
        "On a touch screen, tap a tile to read it, and tap it again to draw there. A drag draws at once, and a second finger drops the line. On a phone that's held sideways, swipe the column beside the picture for the other buttons."
      </p>
      <shortcuts.Sheet commands={commands.all}/>
      <p>
        "With the focus on the picture, the arrow keys move the cursor. Press Enter to draw a tile, or hold Shift to draw as you go."
      </p>
      <footer><button class="primary" on.click={@is_open = false}>"Close"</button></footer>
    </dialog.Dialog>
  }
}

view Rules() {
  <ul>
    <li>
      <b>"Chimneys pump."</b>
      " A tunnel in the open air glows gold as it warms and blue as it cools. Fresh air seeps in through its thin skin."
    </li>
    <li>
      <b>"Air needs a loop."</b>
      " It circles a pillar when one side is warmer than the other, so shelter one side with walls. Dead ends get no draft, but a passing draft dips into an opening that's wider than one tile."
    </li>
    <li>
      <b>"Gardens feed workers."</b>
      " Each feeds up to four, if its air is fresh, and every four workers build one tile higher."
    </li>
    <li>
      <b>"Planters carry a white tuft."</b>
      " Each empty chamber gets its own, up to half of the colony at a time. The freshest chamber is planted first, so a planter that arrives early waits there for its turn."
    </li>
    <li>
      <b>"What goes up was dug."</b>
      " A tile of soil yields four pellets, and the spare ones wait on the heap."
    </li>
    <li>
      <b>"Storms come every third day."</b>
      " One strikes at 15:00, from the left and the right by turns. The forecast is by the clock, and for a day before, a striped border and a triangle mark each tile that would fall. Point at one, or tap it, to see why."
    </li>
    <li>
      <b>"Walls give shelter."</b>
      " In each row above the ground, a storm strikes only the first built tile. A wall stands. A tunnel or garden breaks, unless it's at most 5 m up and has a wall on one of its four sides. Then whatever isn't joined to the ground falls too."
    </li>
    <li>
      <b>"Workers rebuild."</b>
      " A fallen tile loses its crop, drops its pellets and leaves a plan, which Erase can cancel. Nothing is built or taken down above the ground until the rain stops, at 21:00."
    </li>
    <li>
      <b>"Your colony is saved as you play."</b>
      " A reload keeps its draft, and a page that you come back to shows the colony that was saved last. If that was played in another tab, it's paused here until you set it going."
    </li>
  </ul>
}
