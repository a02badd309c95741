// The figures that a player keeps an eye on.
import ../game
import ../score { score_of }

pub view Score() {
  live points = score_of(game.round)

  <dl class="figures score">
    <div><dt>"Score"</dt><dd id="score">"{@points}"</dd></div>
  </dl>
}
