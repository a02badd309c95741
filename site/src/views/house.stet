// The cutaway cottage.
import ../art/cottage
import ../night { Time }
import ../snore { Breath }
import ./outdoors { Outdoors }
import ./paper { BentShapes }

live building = cottage.shapes()

pub view House(time: Time, breath: Breath) {
  <svg class="house" viewBox="-620 -860 1240 900" role="group" aria-label="The cottage">
    <Outdoors time={time}/>
    <g class="building"><BentShapes shapes={@building} breath={breath}/></g>
  </svg>
}
