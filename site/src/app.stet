import widgets/tabs
import ./broadcast
import ./chart/formations { Formation }
import ./views/booth { Ticker, Transcript }
import ./views/cards { Card }
import ./views/controls { Controls }
import ./views/masthead { Masthead }
import ./views/stage { Stage }

view Page() {
  <main class="broadcast">
    <Masthead/>
    <BigScreen/>
    <Card/>
    <Transcript/>
  </main>
}

view BigScreen() {
  <section id="big-screen" class="big-screen panel" aria-label="The big screen">
    <div class="channels">
      <tabs.Tabs
        id="formations"
        aria-label="Formation"
        items={Formation.all}
        selected={broadcast.formation}
        on.select={broadcast.switch_to(value)}
      >
        view label(formation) { {formation.title} }
      </tabs.Tabs>
    </div>
    <tabs.Panel id="formations"><Stage/></tabs.Panel>
    <Ticker/>
    <Controls/>
  </section>
}
