// The key `d`, which asks for the selected train's delay.
import extra/term_ui as ui
import ./correction { parse_delay }
import ./looks
import ./navigator { Navigator }
import ./time_text { when_text }

// `question` is none while the prompt is closed.
pub type DelayPrompt { question: Question? = none }

// `is_refused` says that the last answer wasn't a delay.
data Question { train: Size, answer: Text = "", is_refused: Bool = false }

pub fn DelayPrompt.new() -> DelayPrompt { DelayPrompt {} }

pub fn DelayPrompt.handle_keys(edit self, navigator: Navigator) {
  if ui.is_pressed(:char('d')) and navigator.current_train() is some(train) {
    @question = Question { train }
  }
}

// While it's open, the page's keys do nothing.
pub fn DelayPrompt.show(edit self, edit navigator: Navigator) {
  edit question = @question else return
  train = navigator.analysis.findings.survey.trains[question.train]
  var is_answered = false, is_dismissed = false
  ui.dialog("delay", "Delay of {train.name}", width: :fixed(60), () => {
    ui.label("Due {when_text(train.due.tick)}, with a delay of {train.correction.delay} s")
    is_answered = ui.text_input("seconds", edit question.answer, placeholder: "seconds late")
    if question.is_refused {
      ui.label("Refused: give whole seconds from -86400 to 86400", style: looks.warning)
    }

    ui.label("Enter accepts, blank or 0 removes it, Esc goes back", style: looks.muted)
    is_dismissed = ui.is_pressed(:escape)
  })

  if is_answered { @accept(edit navigator) }
  if is_dismissed { @question = none }
}

// Goes on asking if the answer is neither blank nor a delay.
fn DelayPrompt.accept(edit self, edit navigator: Navigator) {
  edit question = @question else return
  delay = parse_delay(if question.answer.is_blank() { "0" } else { question.answer }) else {
    question.is_refused = true
    return
  }

  navigator.apply(:set_delay(question.train, delay))
  @question = none
}
