import ./amount_list { Amounts, Asides }
import ./question_cards { Questions }
import ./ruler { Ruler }
import ./sheet { Sheet }
import ./toolbar { Toolbar }

view Page() {
  <div>
    <Toolbar/>
    <main class="desk">
      <Sheet/>
      <aside class="margin" aria-label="Amounts in the letter">
        <Questions/>
        <Ruler/>
        <Amounts/>
        <Asides/>
      </aside>
    </main>
  </div>
}
