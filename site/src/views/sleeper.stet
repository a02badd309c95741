// The sleeper and his bed. They're drawn behind the furnishings, so they can't hide a change.
import ../art/sketch { at }
import ../rooms { Floor }
import ../snore { Breath }

// The middle of the bed.
const bed_x = -146

pub view Sleeper(breath: Breath, is_awake: Bool) {
  live base = Floor.upstairs.base

  <g
    class="sleeper"
    transform="{breath.near(at(bed_x, @base + 50)).text()} translate({bed_x} {-@base})"
  >
    <path class="bedstead" d="M -110 0 V -104 M 112 0 V -66 M -110 -20 H 112"/>
    <circle class="brass" cx="-110" cy="-108" r="8"/>
    <circle class="brass" cx="112" cy="-70" r="8"/>
    <rect class="linen" x="-105" y="-46" width="212" height="22" rx="6"/>
    <path class="flannel" d="M -44 -44 V -62 Q 8 -112 56 -58 H 80 Q 82 -74 94 -70 V -44 Z"/>
    <ellipse class="pillow" cx="-74" cy="-54" rx="31" ry="14"/>
    <g transform="translate(-64 -76) rotate({if is_awake { 0.0 } else { -24.0 - 10.0 * breath.swell }})">
      <Head gape={max(breath.swell, 0.0)} is_awake={is_awake}/>
    </g>
  </g>
}

view Head(gape: F64, is_awake: Bool) {
  <circle class="skin" r="23"/>
  <path class="flannel" d="M -22 -11 Q -26 -20 -34 -4 Q -36 -40 -4 -38 Q 18 -36 22 -11 Z"/>
  <rect class="pillow" x="-24" y="-18" width="48" height="8" rx="4"/>
  <circle class="pillow" cx="-34" cy="-2" r="6"/>
  <path
    class="eyes"
    d={if is_awake { "M -9 -5 v 4 M 9 -5 v 4" } else { "M -14 -4 q 5 5 9 0 M 5 -4 q 5 5 9 0" }}
  />
  <ellipse class="mouth" cy="14" rx={4.0 + 3.0 * gape} ry={2.0 + 6.0 * gape}/>
  <path class="pillow" d="M 0 5 Q -12 2 -19 13 Q -8 14 0 9 Q 8 14 19 13 Q 12 2 0 5 Z"/>
  <circle class="nose" cy="3" r={4.5 + 1.5 * gape}/>
}

// The snores drift out of the chimney, well away from anything that changes.
pub view Zeds(breath: Breath, time: Int) {
  <g class="zeds" transform={breath.near(at(390, 734)).text()}>
    for puff in 0..3 {
      age = F64((time + puff * 1333) % 4000) / 4000.0
      <path
        d="M -6 -6 H 6 L -6 6 H 6"
        opacity={min(8.0 * age, 1.0 - age)}
        transform="translate({392.0 + 150.0 * age} {-736.0 - 56.0 * age.sqrt()}) rotate(12) scale({0.7 + 2.0 * age})"
      />
    }
  </g>
}
