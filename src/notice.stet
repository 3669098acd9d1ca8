// What the screen says about saving and exporting.
//
// A warning is a notice that carries its own time to read. So it can be agreed to for just as long
// as it's shown, and whatever clears or replaces it also withdraws it.
import ./keyboard { Keyboard, Timer }

// The text that a key would destroy.
pub table Risk   | words: Str {
  changed_puzzle | "Not saved: something else changed the file. Ctrl-S overwrites it."
  other_export   | "Not exported: the export file has other text. Ctrl-E again replaces it."
}

pub type Notice = saved | report(Text) | warning(Risk, Timer)

// The time to read it starts now.
pub fn warn_of(risk: Risk) -> Notice { :warning(risk, Keyboard.start_timer()) }

// Whether this warns of the risk, and had been up long enough when the current key was pressed.
pub fn is_read_warning(shown: Notice?, risk: Risk) -> Bool {
  shown is some(:warning(about, timer)) and about == risk and Keyboard.is_read(timer)
}

pub fn Notice.words(self) -> Str {
  match self {
    :saved => "Saved."
    :report(words) => words
    :warning(risk, _) => risk.words
  }
}
