import ../color { Color, rgb }

pub const ink = rgb(0x231c33)
pub const cream = rgb(0xfcf1d8)
pub const brass = rgb(0xf0b840)
pub const flame = rgb(0xff8a3c)
pub const glow = rgb(0xffe68a)
pub const pine = rgb(0xd9a066)
pub const oak = rgb(0xa8693c)
pub const walnut = rgb(0x5c3826)
pub const leaf = rgb(0x7ccb62)
pub const berry = rgb(0xd9404e)
pub const steel = rgb(0xb9c4d4)
pub const skin = rgb(0xf7c4a0)
pub const glass = rgb(0x141b45)

pub fn shade(color: Color) -> Color { color.toward(ink, 260) }
pub fn tint(color: Color) -> Color { color.toward(cream, 380) }
