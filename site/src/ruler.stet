// The current amount in both styles, with the same digits one above the other.
import ./editor
import ./money { Paise, Style }
import ./places { places_of }
import ./writing { as_words }

const most_roomy_digits = 11

pub view Ruler() {
  entry = editor.current else return

  <section class="panel ruler">
    <h2>"Same digits, two readings"</h2>
    if entry.value() is some(amount) {
      for style in Style.all key style { <InStyle amount={amount} style={style}/> }
    } else {
      <p class="muted">"The amount at the cursor has no clear value yet."</p>
    }
  </section>
}

view InStyle(amount: Paise, style: Style) {
  <div class="reading style-{style.name}" role="group" aria-label="{style.label} style">
    <div class="places" class.crowded={"{amount}".size > most_roomy_digits}>
      for place in places_of(amount, style) key place.name {
        <div class="place" style.flex-grow={place.digits.size}>
          <div class="digits" data-separator={place.separator}>
            for i, digit in place.digits.char_list() key i { <span>"{digit}"</span> }
          </div>
          <div class="name">{place.name}</div>
        </div>
      }
    </div>
    <p class="words">{as_words(amount, style)}</p>
  </div>
}
