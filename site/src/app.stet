import ./views/stage { Stage }

view Page() {
  <main>
    <h1>"Live From the Turtle's Eye"</h1>
    <Stage/>
  </main>
}
