// The cottage's floor plan. Lengths are in units, from the middle of the ground.
import json { Json }
import ./color { Color, rgb }

pub const room_height = 210

pub table Floor | label: Str   | base: Int {
  attic         | "Attic"      | 462
  upstairs      | "Upstairs"   | 236
  downstairs    | "Downstairs" | 10
}

pub Floor is Json

pub table Room | label: Str | floor: Floor | left: Int | right: Int | wall: Color {
  attic        | "Attic"    | :attic       | -450      | 450        | rgb(0x3d3150)
  bedroom      | "Bedroom"  | :upstairs    | -460      | 120        | rgb(0x36427a)
  bathroom     | "Bathroom" | :upstairs    | 136       | 460        | rgb(0x245562)
  kitchen      | "Kitchen"  | :downstairs  | -460      | -40        | rgb(0x31513f)
  parlor       | "Parlor"   | :downstairs  | -24       | 460        | rgb(0x612f49)
}
