// The key `g`, which picks the selected train up, and then delays it to the selected event's peak.
import extra/term_ui as ui
import extra/tui { Style }
import ./correction { Delay, delay_between }
import ./navigator { Navigator }

// The train that's waiting to be shown its event.
pub type PickUp { train: Size? = none }

pub fn PickUp.new() -> PickUp { PickUp {} }

// Names the train that's picked up, and says what `g` would now do with it.
pub fn PickUp.show(self, navigator: Navigator) {
  train = @train else return
  next = match delay_for(train, navigator) {
    some(delay) => "g makes its delay {delay} s"
    none if navigator.current_event() is none => "select its event, and press g"
    none => "this event is over a day from its time"
  }

  name = navigator.analysis.findings.survey.trains[train].name
  ui.text("Picked up {name}: {next}. Esc puts it down.", style: Style { bold: true })
}

// This takes Esc only while a train is picked up.
pub fn PickUp.handle_keys(edit self, edit navigator: Navigator) {
  if ui.is_pressed(:char('g')) { @pick_up_or_place(edit navigator) }
  if @train is not none and ui.is_pressed(:escape) { @train = none }
}

fn PickUp.pick_up_or_place(edit self, edit navigator: Navigator) {
  train = @train else {
    @train = navigator.current_train()
    return
  }

  delay = delay_for(train, navigator) else return
  @train = none
  navigator.apply(:set_delay(train, delay))
}

// This is none if no event is selected, or if the delay would be out of range.
fn delay_for(train: Size, navigator: Navigator) -> Delay? {
  due = navigator.analysis.findings.survey.trains[train].due
  delay_between(due.tick, try navigator.current_event()?.peak_at)
}
