// How the light changes as the evening goes on.
import ../rules/clock
import ./landscape
import ./shapes { ease, mix }

pub data Color { red: F64, green: F64, blue: F64 }

// Each sheet of the backdrop has a colour for the afternoon, for sunset and for night.
pub table Sheet | afternoon: Int | sunset: Int | night: Int {
  zenith        | 0x7fbcc9       | 0x59508f    | 0x12143a
  skyline       | 0xfbe9b7       | 0xffa95e    | 0x45397f
  clouds        | 0xfffaf0       | 0xf7a8a0    | 0x2b2b66
  far_hills     | 0xd9c39c       | 0xb2617a    | 0x332c6c
  near_hills    | 0xbfae8d       | 0x8a4c75    | 0x2b2762
  town          | 0xa08f8c       | 0x653d6c    | 0x232056
  orchard       | 0x628c6e       | 0x3f3d5c    | 0x1c1f4a
  pavement      | 0xb99a82       | 0x7d5868    | 0x2a2450
  road          | 0x8f7570       | 0x58405c    | 0x1b1840
}

pub const sun_radius = 62.0

fn color_of(hex: Int) -> Color {
  Color { red: F64(hex >> 16), green: F64((hex >> 8) & 255), blue: F64(hex & 255) }
}

pub fn Color.toward(self, other: Color, part: F64) -> Color {
  Color {
    red: mix(@red, other.red, part).round(),
    green: mix(@green, other.green, part).round(),
    blue: mix(@blue, other.blue, part).round(),
  }
}

fn after_sunset(minute: F64) -> F64 { minute - F64(clock.sunset) }

// This is 0 until sunset, and 1 once night has fallen.
pub fn darkness(minute: F64) -> F64 { ease(after_sunset(minute), 0.0, 55.0) }

// The street is in shadow well before the sky is dark.
pub fn shade(minute: F64) -> F64 { ease(after_sunset(minute), -45.0, 45.0) }

pub fn Sheet.color(self, minute: F64) -> Color {
  glow = ease(after_sunset(minute), -55.0, 0.0)
  color_of(@afternoon).toward(color_of(@sunset), glow).toward(color_of(@night), darkness(minute))
}

// The y of the sun's centre. Its top edge goes behind the hills at the minute of sunset.
pub fn sun_level(minute: F64) -> F64 {
  to_go = -after_sunset(minute) / F64(clock.sunset - clock.table_laid)
  landscape.horizon + sun_radius - 270.0 * max(to_go, 0.0).sqrt()
}

expect sun_level(F64(clock.sunset)) - sun_radius == landscape.horizon
expect sun_level(F64(clock.sunset - 1)) - sun_radius < landscape.horizon - 30.0
