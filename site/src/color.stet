import ./progress { Progress, between }

pub type Channel = Int where 0 <= it <= 255
pub data Color { red: Channel, green: Channel, blue: Channel }

pub fn rgb(code: Int) -> Color {
  Color { red: (code >> 16) & 255, green: (code >> 8) & 255, blue: code & 255 }
}

pub fn Color.toward(self, other: Color, progress: Progress) -> Color {
  Color {
    red: between(@red, other.red, progress),
    green: between(@green, other.green, progress),
    blue: between(@blue, other.blue, progress),
  }
}

expect rgb(0x102030).toward(rgb(0x300030), 500) == rgb(0x201030)

// How unlike two colors look, by their lightness and by how blue or yellow they are. Red against
// green counts for nothing by itself, since many people can't see that difference.
pub fn Color.contrast(self, other: Color) -> Int {
  claim if self == other { result == 0 }

  (@lightness() - other.lightness()).abs() + (@blueness() - other.blueness()).abs() / 2
}

fn Color.lightness(self) -> Int { (3 * @red + 6 * @green + @blue) / 10 }
fn Color.blueness(self) -> Int { @blue - (@red + @green) / 2 }
