// The bar along the top of the page.
import icons { Icon }
import ./editor
import ./money { Style }
import ./writing { as_figure }

const one_crore = 1_00_00_000_00

pub view Toolbar() {
  <header>
    <h1><span class="seal" aria-hidden="true">"₹"</span>"Words & Figures"</h1>
    <StyleSwitch/>
    <div class="actions">
      <button
        class="ghost icon"
        aria-label="Undo"
        data-tip="Undo"
        disabled={not editor.can_undo}
        on.click={editor.undo()}
      >
        <Icon name={icons.undo_2}/>
      </button>
      <button
        class="ghost icon"
        aria-label="Redo"
        data-tip="Redo"
        disabled={not editor.can_redo}
        on.click={editor.redo()}
      >
        <Icon name={icons.redo_2}/>
      </button>
    </div>
  </header>
}

view StyleSwitch() {
  <label class="style-switch">
    <StyleName style={:indian}/>
    <input
      type="checkbox"
      role="switch"
      aria-label="Million style, for a foreign reader"
      checked={editor.style == :international}
      on.change={editor.restyle(if checked { :international } else { :indian })}
    />
    <StyleName style={:international}/>
  </label>
}

view StyleName(style: Style) {
  <span class="style-name style-{style.name}" class.chosen={editor.style == style}>
    <strong>{style.label}</strong>
    <small>{as_figure(one_crore, style)}</small>
  </span>
}
