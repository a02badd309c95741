// It falls behind the cottage, so it can't hide a change.
import random

data Scrap { x: Int, y: Int, turn: Int, hue: Int, delay: Int }

const scraps = scattered_scraps()

fn scattered_scraps() -> List<Scrap> {
  var rng = random.new(11)
  List.filled_by(160, _ => Scrap {
    x: rng.between(-800, 800),
    y: rng.between(-1200, -250),
    turn: rng.below(180),
    hue: rng.below(360),
    delay: rng.below(4000),
  })
}

pub view Confetti() {
  <g class="confetti">
    for i, scrap in scraps key i {
      <g style.animation-delay="{-scrap.delay}ms">
        <rect
          width="22"
          height="11"
          fill="hsl({scrap.hue} 95% 62%)"
          transform="translate({scrap.x} {scrap.y}) rotate({scrap.turn})"
        />
      </g>
    }
  </g>
}
