// What's been typed so far in a dialog that asks for one word.
import extra/term_ui as ui
import ./names

pub data Draft { text: Text = "", was_refused: Bool = false }

// A Hebrew character turns into its name as it's typed, and any typing takes back a refusal.
pub fn Draft.follow_typing(edit self) {
  @text = @text.char_list().map(char => names.of_char(char)).join("")
  if ui.has_changed("text", @text) { @was_refused = false }
}
