// A name or a unit, which has to fit on one line of a report.
pub type Label = Text where is_label(it), "must be one line of text"

fn is_label(text: Str) -> Bool {
  not text.is_blank() and not text.chars.any(char => char.is_unsafe_to_print())
}
