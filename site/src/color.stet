import ./progress { Progress, between }

pub type Channel = Int where 0 <= it <= 255
pub data Color { red: Channel, green: Channel, blue: Channel }

pub fn rgb(code: Int) -> Color {
  Color { red: (code >> 16) & 255, green: (code >> 8) & 255, blue: code & 255 }
}

pub fn Color.toward(self, other: Color, progress: Progress) -> Color {
  Color {
    red: between(@red, other.red, progress),
    green: between(@green, other.green, progress),
    blue: between(@blue, other.blue, progress),
  }
}

expect rgb(0x102030).toward(rgb(0x300030), 500) == rgb(0x201030)
