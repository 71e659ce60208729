// The unseen characters around a cell, which never change an answer.
import unicode

pub fn trim(cell: Str) -> Str { unicode.trim_where(cell, is_unseen) }

// Pasted text often brings a no-break or zero-width space with it, and a fixed-width field NULs.
fn is_unseen(c: Char) -> Bool {
  Int(c) is 0..=0x1f | 0x7f..=0x9f or c.is_space() or unicode.is_default_ignorable(c)
}

// A lone CR, which has no LF after it, can be padding too. But outside quotes, the CSV reader
// refuses it before its cell can be trimmed. So this turns such padding into spaces, in a whole
// log. It returns none if the log should be read as it is.
//
// `csv.repair` won't do, since it also accepts a lone CR inside a cell or in place of a line end.
pub fn blank_lone_crs(text: Str) -> Text? {
  if not has_lone_cr(text) { return none }

  var pieces = List<Text>(), is_quoted = false, has_line_end = false
  for piece in text.trim_end().split('"') {
    if is_quoted {
      pieces.push(piece)
    } else {
      pieces.push(blank_unquoted(piece))
      if piece.has('\n') { has_line_end = true }
    }

    // Each quote opens or closes a quoted cell. An escaped one is doubled, so it does both.
    is_quoted = not is_quoted
  }

  // If no line feed separates the rows, then the CRs may. Blanking those would make the whole log
  // its header, and it could pass for an empty one.
  if has_line_end { pieces.join("\"") } else { none }
}

fn has_lone_cr(text: Str) -> Bool { text.has('\r') and text.count("\r") > text.count("\r\n") }

fn blank_unquoted(piece: Str) -> Text {
  with_lfs = piece.replace("\r\n", "\n")
  with_lfs.split('\n').map(line => line.split(',').map(blank_cell).join(",")).join("\n")
}

// A cell with a CR inside it is left for the reader to refuse.
fn blank_cell(cell: Str) -> Text {
  if trim(cell).has('\r') { cell } else { cell.replace("\r", " ") }
}
