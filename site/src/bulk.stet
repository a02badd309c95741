// The three sizes of furnishing, which are measured from their drawings.
import json { Json }
import ./furnishings { Furnishing }
import ./geometry { ticks_per_unit }
import ./look { Look, draw }

pub table Bulk | label: Str {
  large        | "Large"
  medium       | "Medium"
  small        | "Small"
}

pub Bulk is Json

// This goes by the box round the furnishing, at full size and with all its parts.
pub fn bulk_of(furnishing: Furnishing) -> Bulk { bulks[Int(furnishing)] }

const bulks = Furnishing.all.map(measure)

fn measure(furnishing: Furnishing) -> Bulk {
  bounds = draw(furnishing, Look { paint: :red }).bounds()
  area = bounds.width() * bounds.height() / (ticks_per_unit * ticks_per_unit)
  if area < 3500 { :small } else if area < 9000 { :medium } else { :large }
}

expect [Furnishing.duck, :portrait, :wardrobe].map(bulk_of) == [:small, :medium, :large]
