// Tests cutting and pasting at a cursor, as a user sees them.
import ./checks { letters, text_of }
import ./rrb { Cursor, OutOfRange }

// In these texts, a bar shows where the cursor stands.
fn cursor_in(text: Str) -> Cursor<Char> {
  letters(text.replace("|", "")).cursor(text.find_or_end('|'))
}

fn shown(cursor: Cursor<Char>) -> Text {
  (before, after) = cursor.vector().split(cursor.position())
  "{text_of(before)}|{text_of(after)}"
}

test "a paste leaves the cursor after the new items, or before them" {
  var cursor = cursor_in("abc|defgh")
  cursor.paste_previous(letters("XY"))
  expect shown(cursor) == "abcXY|defgh" and cursor.position() == 5 and cursor.size() == 10

  cursor = cursor_in("abc|defgh")
  cursor.paste_next(letters("XY"))
  expect shown(cursor) == "abc|XYdefgh" and cursor.position() == 3
  expect cursor.next() == 'X'
}

test "pasting an empty vector changes nothing" {
  text = each("|", "|abc", "a|bc", "abc|")
  var cursor = cursor_in(text)
  if each(false, true) {
    cursor.paste_next(letters(""))
  } else {
    cursor.paste_previous(letters(""))
  }

  expect shown(cursor) == text
}

test "a cursor can paste its own vector, with what was just typed" {
  var cursor = cursor_in("a|b")
  cursor.insert_previous('X')
  cursor.paste_previous(cursor.vector())
  expect shown(cursor) == "aXaXb|b"
}

test "a cut gives the same with its mark on either side" {
  (text, mark) = each(("ab|cdefgh", 5), ("abcde|fgh", 2))
  var cursor = cursor_in(text)
  expect text_of(cursor.cut_to(mark)) == "cde" and shown(cursor) == "ab|fgh"
}

test "what was just typed can be cut and moved, and an earlier version stays as it was" {
  var cursor = cursor_in("abc|defgh")
  for letter in "XY".chars { cursor.insert_previous(letter) }
  taken = cursor.vector()

  clipboard = cursor.cut_to(2)
  expect text_of(clipboard) == "cXY" and shown(cursor) == "ab|defgh"

  cursor.seek(7)
  cursor.paste_previous(clipboard)
  cursor.insert_previous('Z')
  expect shown(cursor) == "abdefghcXYZ|" and text_of(taken) == "abcXYdefgh"
}

test "cutting to where the cursor stands changes nothing, and nor does pasting that" {
  var cursor = cursor_in("abc|defgh")
  clipboard = cursor.cut_to(3)
  expect clipboard.is_empty() and shown(cursor) == "abc|defgh"
  cursor.paste_previous(clipboard)
  expect shown(cursor) == "abc|defgh"
  cursor.paste_next(clipboard)
  expect shown(cursor) == "abc|defgh"
}

test "a mark has to be within the items as they now stand" {
  var cursor = cursor_in("abc|defgh")
  mark = each(Int.min_value(), -1, 9, Int.max_value())
  expect cursor.cut_to(mark) fails OutOfRange { position: mark, size: 8 }
  expect shown(cursor) == "abc|defgh"

  cursor.insert_previous('X')
  expect cursor.cut_to(10) fails OutOfRange { position: 10, size: 9 }
  expect text_of(cursor.cut_to(9)) == "defgh" and shown(cursor) == "abcX|"
}

test "a cursor that has cut everything can paste and edit" {
  var cursor = cursor_in("|abc")
  clipboard = cursor.cut_to(3)
  expect text_of(clipboard) == "abc" and cursor.size() == 0 and cursor.position() == 0

  cursor.paste_previous(clipboard)
  cursor.paste_next(clipboard)
  expect shown(cursor) == "abc|abc"
  expect cursor.remove_previous() == 'c' and shown(cursor) == "ab|abc"
}
