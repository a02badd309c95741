// Pictures of one furnishing by itself.
import icons { Icon }
import ../change { Change }
import ../color { Color }
import ../drawing { Shape }
import ../geometry { Bounds, to_units }
import ./paper { Shapes, ink_of }

pub view Thumbnail(shapes: [Shape], bounds: Bounds, wall: Color) {
  live (x, y) = (to_units(bounds.left), to_units(bounds.top))

  <svg
    class="thumbnail"
    aria-hidden="true"
    viewBox="{@x} {@y} {to_units(bounds.width())} {to_units(bounds.height())}"
    style.background-color={ink_of(wall)}
  >
    <Shapes shapes={shapes}/>
  </svg>
}

pub view BeforeAndAfter(change: Change) {
  <div class="before-and-after">
    <Thumbnail shapes={change.before.shapes} bounds={change.reach} wall={change.wall}/>
    <Icon name={icons.arrow_right}/>
    <Thumbnail shapes={change.after.shapes} bounds={change.reach} wall={change.wall}/>
  </div>
}
