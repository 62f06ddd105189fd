import ./views/controls { Controls }
import ./views/masthead { Masthead }
import ./views/stage { Stage }

view Page() {
  <main class="broadcast">
    <Masthead/>
    <section class="big-screen panel" aria-label="The big screen">
      <Stage/>
      <Controls/>
    </section>
  </main>
}
