// A program that uses the package, first as a text editor would and then as a genome tool.
import rrb { Builder, Vector }

fn letters(text: Str) -> Vector<Char> { Vector.of(text.char_list()) }

fn text_of(characters: Vector<Char>) -> Text {
  var text = ""
  characters.each(character => text.push_char(character))
  text
}

// Versions share what they have in common, so an undo history is just a list of them.
fn edit_with_undo() {
  var history: List<Vector<Char>> = [letters("the quick fox")]
  var cursor = history[0].cursor(10)
  for character in "brown ".chars { cursor.insert_previous(character) }
  history.push(cursor.vector())

  cursor.seek(4)
  for _ in 0..6 { cursor.remove_next() }
  history.push(cursor.vector())
  history.push(cursor.vector().set(0, 'T').push('.'))

  while history.pop() is some(version) { Console.print(text_of(version)) }
}

type Base = a | c | g | t

// Cutting and joining take logarithmic time, so billions of bases are no trouble.
fn cut_and_splice() {
  var repeat = Builder<Base>.new()
  for _ in 0..750 { repeat.extend([:a, :c, :g, :t]) }

  var genome = repeat.finish()
  for _ in 0..20 { genome = genome.concat(genome) }

  at = 2_000_000_000
  edited = genome.splice(at, at + 1_000_000, Vector<Base>.of([:t, :t, :t]))
  Console.print("before: {genome.size().with_commas()} bases, {genome.slice(at - 2, at + 5)}")
  Console.print("after:  {edited.size().with_commas()} bases, {edited.slice(at - 2, at + 5)}")
}

fn main() {
  edit_with_undo()
  cut_and_splice()
}
