// The sky and the garden. They run far past the picture's edges, to fill a window of any shape.
import math { pi }
import random
import ../color { Color, rgb }
import ../night { Time }
import ../progress { complete }
import ./paper { ink_of }

const twilight = 14_000

data Star { x: Int, y: Int, radius: F64 }

const stars = scattered_stars()

fn scattered_stars() -> List<Star> {
  var rng = random.new(7)
  List.filled_by(140, _ => Star {
    x: rng.between(-1000, 1000),
    y: rng.between(-1150, -220),
    radius: 0.8 + 1.5 * rng.float(),
  })
}

// Something's color, which fades from the evening's into the night's and then into the morning's.
fn lit(time: Time, evening: Color, midnight: Color, morning: Color) -> Color {
  if time < twilight { return evening.toward(midnight, time * complete / twilight) }
  morning.toward(midnight, min((night.length - time) * complete / twilight, complete))
}

pub view Outdoors(time: Time) {
  live high = lit(time, rgb(0x1a1a48), rgb(0x0a0d26), rgb(0x6f97d1))
  live low = lit(time, rgb(0x7d4a80), rgb(0x232a5e), rgb(0xffc98f))
  live darkness = min(F64(night.length - time) / F64(twilight), 1.0)

  <linearGradient id="sky" gradientUnits="userSpaceOnUse" x1="0" x2="0" y1="-850" y2="-100">
    <stop offset="0" stop-color={ink_of(@high)}/>
    <stop offset="1" stop-color={ink_of(@low)}/>
  </linearGradient>
  <rect x="-3000" y="-3000" width="6000" height="3000" fill="url(#sky)"/>
  <g fill="#fcf1d8" opacity={@darkness}>
    for i, star in stars key i {
      <circle cx={star.x} cy={star.y} r={star.radius} fill-opacity="0.7"/>
    }
    <Moon time={time}/>
  </g>
  <circle cx="538" cy={-215.0 + 260.0 * @darkness} r="46" fill="#fff0b8"/>
  <Garden time={time}/>
}

view Moon(time: Time) {
  live share = F64(time) / F64(night.length)

  <g transform="translate({1000.0 * @share - 500.0} {-730.0 - 110.0 * (pi * @share).sin()})">
    <circle r="62" fill-opacity="0.06"/>
    <path d="M 8 -38 A 39 39 0 1 0 34 19 A 33 33 0 0 1 8 -38 Z"/>
  </g>
}

view Garden(time: Time) {
  live hills = lit(time, rgb(0x2e2b58), rgb(0x171c42), rgb(0x7c9c7a))
  live grass = lit(time, rgb(0x1b2a3a), rgb(0x111d2c), rgb(0x3f6b4f))

  <path
    fill={ink_of(@hills)}
    d="M -3000 0 V -150 Q -1600 -60 -900 -200 T 0 -120 T 900 -200 T 3000 -120 V 0 Z"
  />
  <g fill={ink_of(@grass)}>
    <rect x="-3000" y="-2" width="6000" height="3000"/>
    for x in [-860, -720, -560, 610, 790] {
      <path
        transform="translate({x} 0) scale({0.8 + F64(x.abs() % 7) / 12.0})"
        d="M -6 0 V -24 H -52 L -24 -78 H -40 L -16 -126 H -28 L 0 -190 L 28 -126 H 16 L 40 -78 H 24 L 52 -24 H 6 V 0 Z"
      />
    }
  </g>
}
