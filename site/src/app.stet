import widgets/toasts
import ./audio/speaker { Speaker }
import ./audio/web_speaker { WebSpeaker }
import ./state/notices
import ./state/playing
import ./views/controls { Controls }
import ./views/deck { Deck }
import ./views/readout { Readout }
import ./views/stage { Stage }
import ./views/written { Written }

with Speaker = WebSpeaker {}

view Page() {
  <main class="dark">
    <header>
      <h1><small>"The Forgiving "</small>"Theremin"</h1>
      <p>"Swoop all you like. It tunes only the notes that you mean to hold."</p>
      if not playing.can_sound {
        <p class="alert warning" role="alert">
          "This browser can't make sound, so you'll only see the trails."
        </p>
      }
    </header>
    <section class="instrument" aria-label="Instrument">
      <Readout/>
      <Stage/>
    </section>
    <Deck/>
    <Written/>
    <Controls/>
    // In the look's own corner, a toast would cover the newest notes.
    <toasts.ToastList
      style.--toasts-inset={
        if notices.spot is some(spot) {
          "{spot.top}px auto auto {spot.left}px"
        } else {
          "auto auto 1rem 1rem"
        }
      }
    />
  </main>
}
