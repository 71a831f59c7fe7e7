// The switch that hands the ferry over to habit, and the way to the help.
import ../game

pub view Menu() {
  <div class="panel menu">
    <label>
      <input
        type="checkbox"
        role="switch"
        checked={game.at_oar is not none}
        on.change={game.set_habit(checked)}
      />
      "Force of habit"
    </label>
    <button class="link" on.click={game.set_paused(true)}>"Help"</button>
  </div>
}
