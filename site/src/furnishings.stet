// Everything in the house that can change.
import ./art/bathroom
import ./art/bedroom
import ./art/attic
import ./art/kitchen
import ./art/parlor
import ./color { Color }
import ./drawing { Shape }
import ./rooms { Room }

// What a furnishing has room to do. One that holds something up, or hangs, has to stay put.
pub type Leeway = stays | shrinks | creeps(units: Int)

pub type Sketch = fn(Color, Bool) -> List<Shape>

// `x` is from the middle of the house, and `height` from the room's floor.
pub table Furnishing | label: Str          | room: Room | x: Int | height: Int | leeway: Leeway {
  stove              | "stove"             | :kitchen   | -395   | 0           | :stays
  kettle             | "kettle"            | :kitchen   | -420   | 90          | :creeps(44)
  pans               | "pan rack"          | :kitchen   | -398   | 146         | :stays
  dining_table       | "table"             | :kitchen   | -248   | 0           | :stays
  teapot             | "teapot"            | :kitchen   | -284   | 70          | :shrinks
  cake               | "cake"              | :kitchen   | -212   | 70          | :shrinks
  window             | "kitchen window"    | :kitchen   | -292   | 128         | :creeps(80)
  dresser            | "dresser"           | :kitchen   | -103   | 0           | :shrinks
  tall_clock         | "grandfather clock" | :parlor    | 16     | 0           | :shrinks
  armchair           | "armchair"          | :parlor    | 112    | 0           | :shrinks
  seascape           | "seascape"          | :parlor    | 125    | 122         | :creeps(125)
  cat                | "cat"               | :parlor    | 207    | 0           | :shrinks
  fern               | "fern"              | :parlor    | 280    | 0           | :shrinks
  fireplace          | "fireplace"         | :parlor    | 389    | 0           | :stays
  vase               | "vase"              | :parlor    | 355    | 110         | :shrinks
  candlestick        | "candlestick"       | :parlor    | 420    | 110         | :shrinks
  wardrobe           | "wardrobe"          | :bedroom   | -398   | 0           | :shrinks
  nightstand         | "nightstand"        | :bedroom   | -300   | 0           | :stays
  lamp               | "lamp"              | :bedroom   | -300   | 60          | :shrinks
  alarm_clock        | "alarm clock"       | :bedroom   | -295   | 142         | :shrinks
  quilt              | "quilt"             | :bedroom   | -114   | 22          | :stays
  portrait           | "portrait"          | :bedroom   | -205   | 130         | :creeps(125)
  curtains           | "curtains"          | :bedroom   | 46     | 70          | :stays
  slippers           | "slippers"          | :bedroom   | 10     | 0           | :creeps(70)
  bathtub            | "bathtub"           | :bathroom  | 238    | 0           | :shrinks
  duck               | "rubber duck"       | :bathroom  | 171    | 98          | :creeps(68)
  bottles            | "bottles"           | :bathroom  | 205    | 162         | :shrinks
  towel              | "towel"             | :bathroom  | 312    | 112         | :stays
  basin              | "basin"             | :bathroom  | 402    | 0           | :shrinks
  mirror             | "mirror"            | :bathroom  | 402    | 110         | :shrinks
  trunk              | "trunk"             | :attic     | -342   | 0           | :shrinks
  birdcage           | "birdcage"          | :attic     | -232   | 126         | :stays
  rocking_horse      | "rocking horse"     | :attic     | -200   | 0           | :shrinks
  round_window       | "round window"      | :attic     | -130   | 134         | :creeps(150)
  dress_form         | "dress form"        | :attic     | -88    | 0           | :shrinks
  top_hat            | "top hat"           | :attic     | -20    | 0           | :shrinks
  gramophone         | "gramophone"        | :attic     | 52     | 0           | :shrinks
  spider             | "spider"            | :attic     | 95     | 152         | :creeps(50)
  telescope          | "telescope"         | :attic     | 158    | 0           | :shrinks
  lantern            | "lantern"           | :attic     | 202    | 144         | :stays
  cello              | "cello"             | :attic     | 270    | 0           | :shrinks
  teddy              | "teddy bear"        | :attic     | 346    | 0           | :shrinks
  jack               | "jack-in-the-box"   | :attic     | 400    | 0           | :shrinks
}

pub table Furnishing.sketch(self) -> Sketch {
  :stove         => kitchen.stove
  :kettle        => kitchen.kettle
  :pans          => kitchen.pans
  :dining_table  => kitchen.dining_table
  :teapot        => kitchen.teapot
  :cake          => kitchen.cake
  :window        => kitchen.window
  :dresser       => kitchen.dresser
  :tall_clock    => parlor.grandfather_clock
  :armchair      => parlor.armchair
  :seascape      => parlor.seascape
  :cat           => parlor.cat
  :fern          => parlor.fern
  :fireplace     => parlor.fireplace
  :vase          => parlor.vase
  :candlestick   => parlor.candlestick
  :wardrobe      => bedroom.wardrobe
  :nightstand    => bedroom.nightstand
  :lamp          => bedroom.lamp
  :alarm_clock   => bedroom.alarm_clock
  :quilt         => bedroom.quilt
  :portrait      => bedroom.portrait
  :curtains      => bedroom.curtains
  :slippers      => bedroom.slippers
  :bathtub       => bathroom.bathtub
  :duck          => bathroom.duck
  :bottles       => bathroom.bottles
  :towel         => bathroom.towel
  :basin         => bathroom.basin
  :mirror        => bathroom.mirror
  :trunk         => attic.trunk
  :birdcage      => attic.birdcage
  :rocking_horse => attic.rocking_horse
  :round_window  => attic.round_window
  :dress_form    => attic.dress_form
  :top_hat       => attic.top_hat
  :gramophone    => attic.gramophone
  :spider        => attic.spider
  :telescope     => attic.telescope
  :lantern       => attic.lantern
  :cello         => attic.cello
  :teddy         => attic.teddy
  :jack          => attic.jack
}

// What to say when a furnishing gains the detail that its sketch can leave out, and when it loses
// it.
pub table Furnishing.detail_stories(self) -> (Str, Str) {
  :stove         => ("lit itself", "went out")
  :kettle        => ("grew a handle", "lost its handle")
  :pans          => ("gained a pan", "lost a pan")
  :dining_table  => ("let its cloth down", "hitched its cloth up")
  :teapot        => ("grew a spout and a handle", "lost its spout and handle")
  :cake          => ("grew a second tier", "lost its top tier")
  :window        => ("lowered its blind", "raised its blind")
  :dresser       => ("gained three plates", "lost its plates")
  :tall_clock    => ("grew a pendulum", "lost its pendulum")
  :armchair      => ("grew arms", "lost its arms")
  :seascape      => ("gained a ship", "lost its ship")
  :cat           => ("sat up", "lay down")
  :fern          => ("grew two fronds", "lost two fronds")
  :fireplace     => ("lit itself", "went out")
  :vase          => ("burst into flower", "lost its flowers")
  :candlestick   => ("grew two branches", "lost two branches")
  :wardrobe      => ("opened its door", "shut its door")
  :nightstand    => ("gained a pile of books", "lost its books")
  :lamp          => ("grew a shade", "lost its shade")
  :alarm_clock   => ("grew bells", "lost its bells")
  :quilt         => ("broke out in patches", "lost its patches")
  :portrait      => ("grew a beard", "lost its beard")
  :curtains      => ("drew themselves shut", "drew themselves open")
  :slippers      => ("grew ears", "lost their ears")
  :bathtub       => ("filled with bubbles", "lost its bubbles")
  :duck          => ("put on a hat", "lost its hat")
  :bottles       => ("went from two to three", "went from three to two")
  :towel         => ("got longer", "got shorter")
  :basin         => ("grew a pedestal", "lost its pedestal")
  :mirror        => ("grew golden rays", "lost its golden rays")
  :trunk         => ("lifted its lid", "closed its lid")
  :birdcage      => ("gained a bird", "lost its bird")
  :rocking_horse => ("grew wings", "lost its wings")
  :round_window  => ("gained an owl", "lost its owl")
  :dress_form    => ("let its skirt down", "hitched its skirt up")
  :top_hat       => ("produced a rabbit", "lost its rabbit")
  :gramophone    => ("grew a horn", "lost its horn")
  :spider        => ("stretched its legs", "pulled its legs in")
  :telescope     => ("swung up to the stars", "swung down from the stars")
  :lantern       => ("lit itself", "went out")
  :cello         => ("gained a bow", "lost its bow")
  :teddy         => ("raised its arms", "lowered its arms")
  :jack          => ("popped up", "sank into its box")
}
