import ./sheet { Sheet }
import ./toolbar { Toolbar }

view Page() {
  <div>
    <Toolbar/>
    <main class="desk">
      <Sheet/>
    </main>
  </div>
}
