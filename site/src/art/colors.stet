// The papers that everything is cut from. They're named for a miniature painter's pigments.
pub data Color { red: F64, green: F64, blue: F64 }
Color is vector

pub fn hex(code: Int) -> Color {
  Color { red: F64(code >> 16), green: F64((code >> 8) & 255), blue: F64(code & 255) }
}

pub fn Color.toward(self, other: Color, share: F64) -> Color { self + (other - self) * share }

pub fn Color.css(self) -> Text { "rgb({@red.round()} {@green.round()} {@blue.round()})" }

pub const milk = hex(0xfffcf4)
pub const cream = hex(0xf6e7c6)
pub const pearl = hex(0xdcdfe8)
pub const ash = hex(0xb9c6dc)
pub const gold = hex(0xf2be45)
pub const brass = hex(0xc98d2b)
pub const saffron = hex(0xf08a2c)
pub const vermilion = hex(0xd8402c)
pub const madder = hex(0x962339)
pub const lotus = hex(0xf2a0a8)
pub const rose = hex(0xd9708a)
pub const mauve = hex(0x9a62a3)
pub const plum = hex(0x5b2f6e)
pub const indigo = hex(0x1b2559)
pub const lapis = hex(0x2f56b5)
pub const azure = hex(0x79aede)
pub const peacock = hex(0x13756f)
pub const jade = hex(0x2fa583)
pub const lime = hex(0xa9cf62)
pub const leaf = hex(0x4f8f45)
pub const sandal = hex(0xeab983)
pub const clay = hex(0xb9653d)
pub const umber = hex(0x6e3d2b)
pub const soot = hex(0x231826)
