// The letter commands, which work whether the computer's keyboard is in English or Hebrew.
import extra/term_ui as ui

// `hebrew` is what the letter's key types in the usual Israeli layout.
pub table Command | letter: Char | help: Str    | hebrew: Char {
  plan            | 'a'          | "plan"       | '\u{5e9}'  // shin
  discard         | 'd'          | "discard"    | '\u{5d2}'  // gimel
  lock            | 'l'          | "lock"       | '\u{5da}'  // final-kaf
  pin             | 'p'          | "pin"        | '\u{5e4}'  // pe
  quit            | 'q'          | "quit"       | '/'
  replace         | 'r'          | "replace it" | '\u{5e8}'  // resh
  save            | 's'          | "save"       | '\u{5d3}'  // dalet
  undo            | 'u'          | "undo"       | '\u{5d5}'  // vav
  exchange        | 'x'          | "exchange"   | '\u{5e1}'  // samekh
}

// The help line lists only the English letter.
pub fn is_pressed(command: Command) -> Bool {
  ui.is_pressed(:char(command.letter), help: command.help) or ui.is_pressed(:char(command.hebrew))
}
