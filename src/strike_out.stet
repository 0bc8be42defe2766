// The key `x`, which says that the selected event isn't a train, or takes that back.
import extra/term_ui as ui
import ./navigator { Navigator }

// In the train list, `x` takes the event from its train, which may then get another. So the event
// is remembered until the next key, for a second `x` to put back.
pub type StrikeOut { just_struck_out: Size? = none }

pub fn StrikeOut.new() -> StrikeOut { StrikeOut {} }

pub fn StrikeOut.handle_keys(edit self, edit navigator: Navigator) {
  // This sees every key, even one that a list or the prompt takes, or that means nothing.
  ui.intercept_keys(key => {
    if key is not :key(:char('x'), :plain) { @just_struck_out = none }
    false
  })

  if ui.is_pressed(:char('x')) { @toggle(edit navigator) }
}

fn StrikeOut.toggle(edit self, edit navigator: Navigator) {
  if @just_struck_out.take() is some(event) {
    navigator.apply(:toggle_struck_out(event))
  } else if navigator.current_mark()?.event is some(event) {
    navigator.apply(:toggle_struck_out(event))
    if navigator.page is :trains { @just_struck_out = event }
  }
}
