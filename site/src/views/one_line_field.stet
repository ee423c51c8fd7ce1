// A field for a single line of text. It's a textarea so that a long line can wrap, which leaves it
// to keep line breaks out.
import browser
import ../typing { on_one_line }

pub view OneLineField(id: HtmlName, on.enter, ...textarea) {
  // This is Enter with Shift held, or from a phone's keyboard that doesn't name its keys.
  fn catch_line_break(event: TextEvent) {
    if event.input_type == "insertLineBreak" {
      event.prevent_default()
      on.enter()
    }
  }

  <textarea
    id={id}
    rows="1"
    enterkeyhint="next"
    autocomplete="off"
    spellcheck="false"
    on.keydown.enter.prevent={on.enter()}
    on.beforeinput={catch_line_break(event)}
    on.paste={paste_on_one_line(event)}
    on.keyup={show_whole_after_tab(event, id)}
    ...
  ></textarea>
}

// If it's the browser that puts several lines in as one, it can also undo that.
fn paste_on_one_line(event: TextEvent) {
  if event.text.has('\n') and document.exec_command(:insert_text, on_one_line(event.text)) {
    event.prevent_default()
  }
}

// The browser only scrolls to the cursor's line, which may leave others under the top bar.
fn show_whole_after_tab(event: KeyEvent, id: HtmlName) {
  if event.key == "Tab" { Window.scroll_into_view(id) }
}
