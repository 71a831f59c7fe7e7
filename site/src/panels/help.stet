// How to play. The river stands still while this is open.
import widgets/dialog { Dialog }
import widgets/shortcuts
import ../game
import ../keyboard
import ../stray_clicks

pub view Help() {
  <Dialog class="help" aria-label="Standing orders" on.close={close()}>
    <h2>"Standing orders"</h2>
    <p>"You are Charon. Get the whole queue over the Styx in as few crossings as you dare."</p>
    <p>
      "Each shade glows with the colour of what it misses, and rushes to the rail for a glimpse. "
      "Toss lost property off the other side, to draw a crowd of about the same size. "
      "Or toss something for the same crowd, and it splits in two."
    </p>
    <p>
      "The box always holds enough for the booked load. Extras bring the rails down and upset the sums. "
      "Anyone who spills wades back to the queue, and if the bilge fills, they all do."
    </p>
    <p>
      <strong>"What you don't toss stays in the box,"</strong>
      " landed or swamped, until the night ends. Each booking is packed on top, and there's room for twelve things. "
      "What doesn't fit is left on the jetty for good, beginning with the three new spares. "
      "Something you kept only goes if the booked load needs its place."
    </p>
    <p>
      "The lookout shows the item planned for each sight, which the helm names and habit tosses. "
      "To change it, pick an item and press the sight, or its number. "
      "It takes a spare, or else swaps with the last sight that has one. "
      "If a toss leaves the box short, that last sight goes without."
    </p>
    <p>
      "Each forecast is how much rail the sight should leave: safe from 25 cm, close below that, and wet if it's under. "
      "With extras aboard, a huge crowd lurches, and needs more rail to be safe. "
      <strong>"Only “safe” is a promise."</strong>
      " Leave with every sight safe, toss just the planned items off the far side, each by the time its sight is level with the bow, and nobody spills."
    </p>
    <p>
      "A figure such as +1,500 in the box is how many the next wave would add to that crowd. "
      "Later waves are a gamble."
    </p>
    <p>"Press and hold on the crowd to see their faces."</p>
    <div class="wide-only"><shortcuts.Sheet commands={keyboard.commands}/></div>
    <div class="row">
      <button class="primary" on.click={close()}>"Back to work"</button>
      <button
        on.click={
          game.order(:new_night)
          close()
        }
      >
        "Start a new night"
      </button>
    </div>
  </Dialog>
}

fn close() {
  game.set_paused(false)
  stray_clicks.ignore_for_a_moment()
}
