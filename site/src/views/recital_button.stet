import icons { Icon }
import ../state/playing { Piece }

// Has the ghost play a piece, and turns into a Stop button while it does.
pub view RecitalButton(piece: Piece, label: Str, on.start, ...button) {
  is_playing = playing.place_in(piece) is not none
  <button on.click={if is_playing { playing.stop_recital() } else { on.start() }} ...>
    if is_playing { <Icon name={icons.square}/>"Stop" } else { <Icon name={icons.play}/>{label} }
  </button>
}
