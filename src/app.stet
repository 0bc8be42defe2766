// The viewer's whole state.
import ./analysis { Analysis }
import ./delay_prompt { DelayPrompt }
import ./navigator { Navigator }
import ./pick_up { PickUp }
import ./strike_out { StrikeOut }

pub data App {
  navigator: Navigator,
  strike_out: StrikeOut = StrikeOut(),
  pick_up: PickUp = PickUp(),
  delay_prompt: DelayPrompt = DelayPrompt(),
  file_notices: FileNotices = FileNotices {},
}

// What the screen has to say about the corrections file.
pub data FileNotices {
  // How many of its rows fitted nothing when it was opened.
  stray_rows: Int = 0,
  // Why the last save failed, if it did.
  save_failure: Text? = none,
}

pub fn App.new(take analysis: Analysis) -> App {
  claim identical(result.navigator.analysis, analysis)

  App { navigator: Navigator(analysis) }
}
