// Tests cutting and pasting at a cursor, as a user sees them.
import ./changes { letters, text_of }
import ./rrb { Cursor }

// In these texts, a bar shows where the cursor stands.
fn cursor_in(text: Str) -> Cursor<Char> {
  letters(text.replace("|", "")).cursor(text.find_or_end('|'))
}

fn shown(cursor: Cursor<Char>) -> Text {
  (before, after) = cursor.vector().split(cursor.position())
  "{text_of(before)}|{text_of(after)}"
}

test "a paste leaves the cursor after the new items, or before them" {
  var cursor = cursor_in("abc|defgh")
  cursor.paste_previous(letters("XY"))
  expect shown(cursor) == "abcXY|defgh" and cursor.position() == 5 and cursor.size() == 10

  cursor = cursor_in("abc|defgh")
  cursor.paste_next(letters("XY"))
  expect shown(cursor) == "abc|XYdefgh" and cursor.position() == 3
  expect cursor.next() == 'X'
}

test "pasting an empty vector changes nothing" {
  text = each("|", "|abc", "a|bc", "abc|")
  var cursor = cursor_in(text)
  if each(false, true) {
    cursor.paste_next(letters(""))
  } else {
    cursor.paste_previous(letters(""))
  }

  expect shown(cursor) == text
}

test "a cursor can paste its own vector, with what was just typed" {
  var cursor = cursor_in("a|b")
  cursor.insert_previous('X')
  cursor.paste_previous(cursor.vector())
  expect shown(cursor) == "aXaXb|b"
}
