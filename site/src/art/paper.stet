// The stock of coloured paper, and pictures that are pasted up from it.

pub const cream: Literal = "#fbf0d9"
pub const sand: Literal = "#e9cfa0"
pub const gold: Literal = "#f2b544"
pub const lamplight: Literal = "#ffdf8a"
pub const orange: Literal = "#e8843c"
pub const red: Literal = "#cf4635"
pub const rose: Literal = "#e58a8f"
pub const plum: Literal = "#7d3c6b"
pub const indigo: Literal = "#3c4a8c"
pub const blue: Literal = "#6fa8cf"
pub const teal: Literal = "#23808a"
pub const green: Literal = "#5cb071"
pub const forest: Literal = "#2c6652"
pub const crust: Literal = "#c9853e"
pub const brown: Literal = "#74412c"
pub const ink: Literal = "#2b1e33"

pub data Piece { color: Literal, outline: Text, is_raised: Bool }

// The pieces are in order from back to front.
pub data Collage { pieces: List<Piece> = [] }

// Adds a piece that stands off the ones behind it, and so casts a shadow.
pub fn Collage.raise(edit self, color: Literal, take outline: Text) {
  @pieces.push(Piece { color, outline, is_raised: true })
}

// Adds a piece that's glued flat.
pub fn Collage.paste(edit self, color: Literal, take outline: Text) {
  @pieces.push(Piece { color, outline, is_raised: false })
}
