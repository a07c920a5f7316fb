// A sentence in which no length of time, such as "1 h 59 min", breaks across lines.
import ../rules/clock

pub view Prose(text: Str) {
  for i, piece in clock.pieces(text) key i {
    if piece.is_span { <span class="unbroken">{piece.text}</span> } else { {piece.text} }
  }
}
