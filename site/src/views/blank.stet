// The field for a fact, which sits inside a sentence.
import browser
import ../rules/doubts
import ../rules/facts { Fact, Kind }
import ../spotlight
import ../state

pub view Blank(fact: Fact) {
  if fact.kind == :choice { <ChoiceBlank fact={fact}/> } else { <TypedBlank fact={fact}/> }
}

// No screen has two blanks for one fact.
pub fn id_of(fact: Fact) -> HtmlName { "blank-{fact.name}" }

view ChoiceBlank(fact: Fact) {
  <Flagged fact={fact}>
    <select
      id={id_of(fact)}
      class="blank"
      class.unanswered={not state.answers.has(fact)}
      aria-label={fact.label}
      value={state.answers.typed(fact)}
      on.focus={spotlight.move_to(fact)}
      on.change={state.answer(fact, value)}
    >
      <option value="" disabled>{fact.label}</option>
      for choice in fact.choices() { <option value={choice.name}>{choice.phrase}</option> }
    </select>
  </Flagged>
}

// It shows just what's typed until she leaves it, and then the reading that every document has.
view TypedBlank(fact: Fact) {
  var is_typing = false
  var held_texts = Set<Text>()

  live is_empty = state.answers.is_empty(fact)
  live reading = if @is_empty { "" } else { state.answers.reading(fact) }
  live shown = if @is_typing { state.answers.typed(fact) } else { @reading }
  live is_wrong = state.answers.is_mistaken(fact) and not @is_typing
  live doubt = if @is_typing { none } else { doubts.about(fact, state.answers) }
  live advice_id: HtmlName = "advice-{fact.name}"

  // Respelling and advice move what follows. If she left by pressing something, they wait for that
  // press to end, or the thing would slide out from under her pointer.
  action leave() {
    restart if running

    if not Window.find(":active", "id").is_empty() {
      await Window.wait_for(["mouseup", "dragend", "change", "keydown"])
    }

    // A field also hears a blur when she looks at another tab or window, but keeps the page's
    // focus. She may come back to some other control, and then it hears no second one.
    while Window.find("#{id_of(fact)}", "id").any(((_, has_focus)) => has_focus) {
      await Window.wait_for(["focusin"])
    }

    @is_typing = false
  }

  // Once the page has written in a field, the browser's undo steps no longer fit its text, and can
  // splice an old answer into a new one. A step that's refused is drawn over.
  fn take_edit(text: Str, is_undo_or_redo: Bool) {
    @held_texts.add(@shown)
    if is_undo_or_redo and (text == @shown or not @held_texts.has(text)) { return }
    leave.stop()
    @is_typing = true
    state.answer(fact, on_one_line(text))
  }

  // A textarea can wrap a long answer, which is still a single line of text.
  <Flagged fact={fact}>
    <textarea
      id={id_of(fact)}
      class="blank"
      class.unanswered={@is_empty}
      aria-label={fact.label}
      aria-invalid={@is_wrong}
      aria-describedby={if @is_wrong or @doubt is not none { @advice_id }}
      placeholder={fact.label}
      rows="1"
      cols={max(@shown.char_count(), fact.label.size)}
      inputmode={keyboard_for(fact.kind)}
      enterkeyhint="next"
      autocomplete="off"
      spellcheck="false"
      value={@shown}
      on.focus={spotlight.move_to(fact)}
      on.input={take_edit(value, event.input_type is "historyUndo" | "historyRedo")}
      on.keydown.enter.prevent={go_on()}
      // The browser only scrolls to the cursor's line, which may leave others under the top bar.
      on.keyup={if event.key == "Tab" { Window.scroll_into_view(id_of(fact)) }}
      // This is Enter with Shift held, or from a phone's keyboard that doesn't name its keys.
      on.beforeinput={
        if event.input_type == "insertLineBreak" {
          event.prevent_default()
          go_on()
        }
      }
      // If it's the browser that puts several lines in as one, it can also undo that.
      on.paste={
        if event.text.has('\n') and document.exec_command(:insert_text, on_one_line(event.text)) {
          event.prevent_default()
        }
      }
      on.blur={leave()}
    ></textarea>
  </Flagged>
  if @is_wrong {
    <small id={@advice_id} class="advice" role="alert">"{fact.label}: {fact.kind.advice}"</small>
  } else if @doubt is some(doubt) {
    <small id={@advice_id} class="advice doubt screen-only" role="alert">
      "{doubt} Is that right?"
    </small>
  }
}

fn on_one_line(text: Str) -> Text { text.replace("\r\n", " ").replace("\n", " ") }

// Puts a flag under a field while its answer is made up. The field stays when the flag goes, since
// she may be typing in it.
view Flagged(fact: Fact, children: view()) {
  live is_made_up = state.made_up.has(fact)

  fn keep() {
    state.keep(fact)

    // The button has gone. On a touch screen, focusing the field would raise a keyboard.
    if not Window.matches_media("(pointer: coarse)") { Window.focus(id_of(fact)) }
  }

  <span class.flagged={@is_made_up}>
    children()
    if @is_made_up {
      <small class="flag screen-only">
        "Made up · "
        <button class="link" aria-label="Keep made-up {fact.label} as my own" on.click={keep()}>
          "Keep"
        </button>
      </small>
    }
  </span>
}

// Skips the blanks that other documents have already filled.
fn go_on() {
  stops = ".blank:focus, .blank.unanswered, .blank[aria-invalid=true], main .primary"
  here = Window.find(stops, "id").find_where(((_, has_focus)) => has_focus) else return
  Window.focus_match(stops, here + 1)
}

table keyboard_for(kind: Kind) -> Literal {
  :phone                              => "tel"
  :email                              => "email"
  :money                              => "decimal"
  :tax_number or :routing_number or :account_number or :count => "numeric"
  :words or :code or :choice or :date => "text"
}
