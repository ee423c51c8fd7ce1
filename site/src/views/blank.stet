// The field for a fact, which sits inside a sentence.
import ../rules/doubts
import ../rules/facts { Fact, Kind }
import ../spotlight
import ../state
import ../typing { typed_answer }
import ./one_line_field { OneLineField }

pub view Blank(fact: Fact) {
  if fact.kind == :choice { <ChoiceBlank fact={fact}/> } else { <TypedBlank fact={fact}/> }
}

// No screen has two blanks for one fact.
pub fn id_of(fact: Fact) -> HtmlName { "blank-{fact.name}" }

view ChoiceBlank(fact: Fact) {
  <Flagged fact={fact}>
    <select
      id={id_of(fact)}
      class="blank"
      class.unanswered={not state.answers.has(fact)}
      aria-label={fact.label}
      value={state.answers.typed(fact)}
      on.focus={spotlight.move_to(fact)}
      on.change={state.answer(fact, value)}
    >
      <option value="" disabled>{fact.label}</option>
      for choice in fact.choices() { <option value={choice.name}>{choice.phrase}</option> }
    </select>
  </Flagged>
}

view TypedBlank(fact: Fact) {
  live answer = typed_answer(fact, id_of(fact))

  // Advice waits until she has left the blank.
  live is_wrong = state.answers.is_mistaken(fact) and not @answer.is_typing
  live doubt = if @answer.is_typing { none } else { doubts.about(fact, state.answers) }

  <Flagged fact={fact}>
    <OneLineField
      id={id_of(fact)}
      class="blank"
      class.unanswered={@answer.is_empty}
      aria-label={fact.label}
      aria-invalid={@is_wrong}
      aria-describedby={if @is_wrong or @doubt is not none { advice_id(fact) }}
      placeholder={fact.label}
      cols={max(@answer.shown.char_count(), fact.label.size)}
      inputmode={keyboard_for(fact.kind)}
      value={@answer.shown}
      on.focus={spotlight.move_to(fact)}
      on.input={@answer.take_edit(value, event.input_type is "historyUndo" | "historyRedo")}
      on.enter={go_on()}
      on.blur={@answer.leave()}
    />
  </Flagged>
  <Advice fact={fact} is_wrong={@is_wrong} doubt={@doubt}/>
}

fn advice_id(fact: Fact) -> HtmlName { "advice-{fact.name}" }

view Advice(fact: Fact, is_wrong: Bool, doubt: Text?) {
  if is_wrong {
    <small id={advice_id(fact)} class="advice" role="alert">
      "{fact.label}: {fact.kind.advice}"
    </small>
  } else if doubt is some(text) {
    <small id={advice_id(fact)} class="advice doubt screen-only" role="alert">
      "{text} Is that right?"
    </small>
  }
}

// Puts a flag under a field while its answer is made up. The field stays when the flag goes, since
// she may be typing in it.
view Flagged(fact: Fact, children: view()) {
  live is_made_up = state.made_up.has(fact)

  fn keep() {
    state.keep(fact)

    // The button has gone. On a touch screen, focusing the field would raise a keyboard.
    if not Window.matches_media("(pointer: coarse)") { Window.focus(id_of(fact)) }
  }

  <span class.flagged={@is_made_up}>
    children()
    if @is_made_up {
      <small class="flag screen-only">
        "Made up · "
        <button class="link" aria-label="Keep made-up {fact.label} as my own" on.click={keep()}>
          "Keep"
        </button>
      </small>
    }
  </span>
}

// Skips the blanks that other documents have already filled.
fn go_on() {
  stops = ".blank:focus, .blank.unanswered, .blank[aria-invalid=true], main .primary"
  here = Window.find(stops, "id").find_where(((_, has_focus)) => has_focus) else return
  Window.focus_match(stops, here + 1)
}

table keyboard_for(kind: Kind) -> Literal {
  :phone                              => "tel"
  :email                              => "email"
  :money                              => "decimal"
  :tax_number or :routing_number or :account_number or :count => "numeric"
  :words or :code or :choice or :date => "text"
}
