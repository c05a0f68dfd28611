// The bar along the top of the page.
import ./editor
import ./money { Style }
import ./writing { as_figure }

const one_crore = 1_00_00_000_00

pub view Toolbar() {
  <header>
    <h1><span class="seal" aria-hidden="true">"₹"</span>"Words & Figures"</h1>
    <StyleSwitch/>
  </header>
}

view StyleSwitch() {
  <label class="style-switch">
    <StyleName style={:indian}/>
    <input
      type="checkbox"
      role="switch"
      aria-label="Million style, for a foreign reader"
      checked={editor.style == :international}
      on.change={editor.restyle(if checked { :international } else { :indian })}
    />
    <StyleName style={:international}/>
  </label>
}

view StyleName(style: Style) {
  <span class="style-name style-{style.name}" class.chosen={editor.style == style}>
    <strong>{style.label}</strong>
    <small>{as_figure(one_crore, style)}</small>
  </span>
}
