import ./views/readout { Readout }
import ./views/stage { Stage }

view Page() {
  <main class="dark">
    <header>
      <h1><small>"The Forgiving "</small>"Theremin"</h1>
      <p>"Swoop all you like. It tunes only the notes that you mean to hold."</p>
    </header>
    <section class="instrument" aria-label="Instrument">
      <Readout/>
      <Stage/>
    </section>
  </main>
}
