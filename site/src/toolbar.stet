// The bar along the top of the page.
import icons { Icon }
import widgets/menus
import ./editor
import ./money { Style }
import ./samples
import ./sending
import ./writing { as_figure }

const one_crore = 1_00_00_000_00

pub view Toolbar() {
  <header>
    <h1><span class="seal" aria-hidden="true">"₹"</span>"Words & Figures"</h1>
    <StyleSwitch/>
    <div class="actions">
      <button
        class="ghost icon"
        aria-label="Undo"
        data-tip="Undo"
        disabled={not editor.can_undo}
        on.click={editor.undo()}
      >
        <Icon name={icons.undo_2}/>
      </button>
      <button
        class="ghost icon"
        aria-label="Redo"
        data-tip="Redo"
        disabled={not editor.can_redo}
        on.click={editor.redo()}
      >
        <Icon name={icons.redo_2}/>
      </button>
      <MoreMenu/>
      <button class="primary" aria-label="Copy letter" on.click={sending.send(:clipboard)}>
        <Icon name={icons.clipboard_copy}/>
        <span class="wide-only">"Copy letter"</span>
      </button>
    </div>
  </header>
}

view MoreMenu() {
  <menus.Menu class="ghost icon" aria-label="More">
    view label() { <Icon name={icons.ellipsis}/> }
    <menus.MenuItem on.click={editor.open("")}>"New letter"</menus.MenuItem>
    <menus.MenuItem on.click={editor.open(samples.settlement_advice)}>
      "Sample: a settlement advice"
    </menus.MenuItem>
    <menus.MenuItem on.click={editor.open(samples.letter_with_slips)}>
      "Sample: a letter with slips"
    </menus.MenuItem>
    <hr/>
    <menus.MenuItem on.click={sending.send(:file)}>"Download as text"</menus.MenuItem>
    <menus.MenuItem on.click={sending.send(:printer)}>"Print"</menus.MenuItem>
  </menus.Menu>
}

view StyleSwitch() {
  <label class="style-switch">
    <StyleName style={:indian}/>
    <input
      type="checkbox"
      role="switch"
      aria-label="Million style, for a foreign reader"
      checked={editor.style == :international}
      on.change={editor.restyle(if checked { :international } else { :indian })}
    />
    <StyleName style={:international}/>
  </label>
}

view StyleName(style: Style) {
  <span class="style-name style-{style.name}" class.chosen={editor.style == style}>
    <strong>{style.label}</strong>
    <small>{as_figure(one_crore, style)}</small>
  </span>
}
