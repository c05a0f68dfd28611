// The ways that a letter leaves the page. Each of them warns first if a question is open.
import browser
import widgets/toasts
import ./editor

pub type Way = clipboard | file | printer

pub action send(way: Way) {
  skip if running

  if not await is_sure() {
    show_questions()
    return
  }

  match way {
    :clipboard => await copy_letter()
    :file => Files.download(File([editor.text], "letter.txt"))
    :printer => Window.print()
  }
}

pub fn show_questions() {
  editor.end_typing()
  Window.focus("questions")
  Window.scroll_into_view("questions")
}

// Another tab may change the letter while the warning is up, and then that letter needs its own.
fn is_sure() -> Bool {
  var warned_about = ""
  while editor.question_count > 0 and editor.text != warned_about {
    warned_about = editor.text
    goes_on = await editor.confirm(
      "This letter has {editor.question_count.with_noun("open question", "open questions")}",
      detail: "The bank could read an amount differently from how you mean it.",
      accept: "Go on anyway",
      decline: "Check first",
    )
    if not goes_on { return false }
  }

  true
}

fn copy_letter() {
  if await Clipboard.write(editor.text) {
    toasts.show("The letter is copied.", kind: :success)
  } else {
    toasts.show("This browser wouldn't copy the letter.", kind: :error)
  }
}
