// A dialog that asks for one word, and stays open until it gets one that makes sense.
import extra/term_ui as ui
import ./names
import ./styles

// What's been typed so far.
pub data Draft { text: Text = "", was_refused: Bool = false }

pub data Wording {
  title: Text,
  question: Text? = none,  // This goes above the text box.
  refusal: Text,
  footnote: Text? = none,
}

pub type Answer<T> = waiting | canceled | accepted(T)

// `show_hint` fills the row under the text box, unless the refusal is there.
pub fn ask<T: Owned>(
  edit draft: Draft,
  wording: Wording,
  parse: fn(Str) -> T?,
  show_hint: fn(Str),
) -> Answer<T> {
  var answer: Answer<T> = :waiting
  ui.dialog(wording.title, wording.title, width: :fixed(64), () => {
    if wording.question is some(question) { ui.text(question) }
    if ui.text_input("word", edit draft.text) {
      match parse(draft.text) {
        some(value) => answer = :accepted(value)
        none => draft.was_refused = true
      }
    }

    draft.follow_typing()
    if draft.was_refused {
      ui.label(wording.refusal, style: styles.bad)
    } else {
      show_hint(draft.text)
    }

    if wording.footnote is some(footnote) { ui.text(footnote, style: styles.muted) }
    if ui.is_pressed(:escape, help: "cancel") { answer = :canceled }
  })

  answer
}

// A Hebrew character turns into its name as it's typed, and any typing takes back a refusal.
fn Draft.follow_typing(edit self) {
  @text = @text.char_list().map(char => names.of_char(char)).join("")
  if ui.has_changed("text", @text) { @was_refused = false }
}
