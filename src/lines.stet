// The rules that the list of compounds and the list of recipes have in common.

pub fn is_blank_or_comment(line: [u8]) -> Bool {
  content = line.trim_start()
  content.is_empty() or content.starts_with("#")
}

// Some spreadsheets put this mark at the start of the text that they export.
pub fn without_byte_order_mark(text: [u8]) -> [u8] { text.strip_prefix("\u{feff}") else text }
