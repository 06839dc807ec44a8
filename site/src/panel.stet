// The column beside the picture, with the colony's figures.
import ./chart { Chart }
import ./game
import ./guide { Guide }
import ./help { Help }
import ./home
import ./rules/grid { meters }
import ./saving

pub view Panel() {
  <aside>
    <h1>"A Mound That Breathes"</h1>
    <Guide/>
    if saving.has_failed {
      <p class="alert warning" role="alert">"This browser isn't saving your colony."</p>
    }
    <Figures/>
    <Chart/>
    <section>
      <h2>"The wisps"</h2>
      <p class="legend"><span>"stale"</span><i></i><span>"fresh"</span></p>
    </section>
    <Pellets/>
    <footer>
      <Help/>
      if not game.is_visiting {
        <button class="link" on.click={home.visit_grown_mound()}>"Grown mound"</button>
        <button class="link" on.click={await home.start_over()}>"Start over"</button>
      }
    </footer>
  </aside>
}

view Figures() {
  <dl class="figures">
    <div><dt>"Workers"</dt><dd>{game.colony.workers.size}</dd></div>
    <div><dt>"Food for"</dt><dd>{game.colony.workers_fed()}</dd></div>
    <div><dt>"Gardens"</dt><dd>{game.colony.gardens.crops.size}</dd></div>
    <div><dt>"Height"</dt><dd>{meters(game.colony.height())}</dd></div>
  </dl>
}

view Pellets() {
  live ledger = game.colony.works.earth.ledger()

  <section>
    <h2>"Every pellet"</h2>
    <p class="ledger">
      <span><b>{@ledger.dug}</b>" dug"</span>
      " = "
      <span><b>{@ledger.built}</b>" built in"</span>
      " + "
      <span><b>{@ledger.carried}</b>" carried"</span>
      " + "
      <span><b>{@ledger.spare}</b>" spare"</span>
    </p>
  </section>
}
