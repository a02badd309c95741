// The cutaway cottage.
import ../art/cottage
import ../drawing { Drawing }
import ../furnishings { Furnishing }
import ../look { Look, Paint, draw }
import ../night { Time }
import ../snore { Breath }
import ./outdoors { Outdoors }
import ./paper { Shapes }
import ./sleeper { Sleeper, Zeds }

live building = cottage.shapes()

pub view House(time: Time, breath: Breath, is_awake: Bool) {
  <svg class="house" viewBox="-620 -860 1240 900" role="group" aria-label="The cottage">
    <Outdoors time={time}/>
    <g class="building"><Shapes shapes={@building} breath={breath}/></g>
    <Sleeper breath={breath} is_awake={is_awake}/>
    if not is_awake { <Zeds breath={breath} time={time}/> }
    for item, furnishing in Furnishing.all key item {
      <Piece
        furnishing={furnishing}
        drawing={draw(furnishing, Look { paint: Paint.all[item % 6] })}
        breath={breath}
      />
    }
  </svg>
}

view Piece(furnishing: Furnishing, drawing: Drawing, breath: Breath) {
  live center = drawing.bounds().center()

  <g aria-label={furnishing.label} transform={breath.near(@center).text()}>
    <Shapes shapes={drawing.shapes}/>
  </g>
}
