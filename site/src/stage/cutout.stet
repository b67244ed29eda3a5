import ../art/paper { Collage }

// A shadow is a second copy of its piece, since a filter on every piece would be too slow to
// scroll.
pub view Cutout(art: Collage) {
  for i, piece in art.pieces key i {
    if piece.is_raised { <path class="shadow" d={piece.outline}/> }
    <path fill={piece.color} d={piece.outline}/>
  }
}
