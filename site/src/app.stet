import widgets/shortcuts
import widgets/tabs
import ./broadcast
import ./chart/formations { Formation }
import ./remote
import ./views/booth { Transcript }
import ./views/box_score { BoxScore }
import ./views/cards { Card }
import ./views/controls { Desk }
import ./views/finder { Finder }
import ./views/masthead { Masthead }
import ./views/stage { Stage }
import ./views/strip { Strip }
import ./views/wing_key { KeyInWords }

view Page() {
  var listener = shortcuts.Listener()
  live commands = remote.commands()

  <main
    class="broadcast"
    on.keydown={if @listener.press(event, @commands) is some(button) { remote.press(button) }}
  >
    <Masthead/>
    <BigScreen/>
    <div class="sidebar"><Finder/><Card/></div>
    <BoxScore/>
    <Transcript/>
    <footer>
      <shortcuts.Sheet commands={@commands}/>
      <p>
        "Butterflies really do drink turtles' tears, for the salt. The players, their species and the queue are invented."
      </p>
    </footer>
  </main>
}

view BigScreen() {
  <section id="big-screen" class="big-screen panel" aria-label="The big screen">
    <div class="channels">
      <tabs.Tabs
        id="formations"
        aria-label="Formation"
        items={Formation.all}
        selected={broadcast.formation}
        on.select={broadcast.switch_to(value)}
      >
        view label(formation) { {formation.title} }
      </tabs.Tabs>
      <p>"Point at anyone for a card. Click to follow."</p>
    </div>
    <tabs.Panel id="formations"><Stage/><Strip/><KeyInWords/></tabs.Panel>
    <Desk/>
  </section>
}
