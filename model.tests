// The plain lists that tests run beside a vector or a cursor, and the steps that they take in both.
import ./rrb { Cursor, Vector }

// A place along a vector, from 0 for its start to 1000 for its end.
pub type Place = Int where 0 <= it <= 1000

// The other vector of a join is one of the versions so far, or a new one that nothing shares.
pub type Other = kept(u8) | fresh(u16)

pub type Step =
  | switch_to(Other)
  | push(u8)
  | pop(u8)
  | set(Place)
  | insert(Place)
  | remove(Place)
  | remove_range(Place, Place)
  | keep_left(Place)
  | keep_right(Place)
  | rotate(Place)
  | append(Other)
  | prepend(Other)
  | splice(Place, Place, Other)
  | retype(Place, u8, u8)
  | overwrite(Place, u8)
  | rebuild

// Items that can be told apart. A Text owns memory, so it shows a wrong move where an Int wouldn't.
pub trait Item: Owned + Copy + Equal { numbered(n: Int) -> Self }

Int is Item {
  fn numbered(n: Int) -> Int { n }
}

Text is Item {
  fn numbered(n: Int) -> Text { "this item, which is on the heap, is number {n}" }
}

pub fn items_from<T: Item>(start: Int, count: Int) -> List<T> {
  List.filled_by(count, i => T.numbered(start + i))
}

pub data Version<T: Item> { vector: Vector<T>, items: List<T> }

pub fn Version.of(items: [T]) -> Version<T> { Version { vector: Vector.of(items), items } }

fn version_for<T: Item>(other: Other, history: [Version<T>], fresh: Int) -> Version<T> {
  match other {
    :kept(pick) => history[pick % history.size]
    :fresh(size) => Version.of(items_from<T>(fresh, size % 5000))
  }
}

pub fn gap(place: Place, size: Int) -> Int { place * size / 1000 }

// Takes a step in both the vector and the plain list, in place unless the caller keeps this
// version. New items count up from `fresh`.
pub fn Version.after(take self, step: Step, history: [Version<T>], fresh: Int) -> Version<T> {
  var vector = take @vector, items = take @items
  match step {
    :switch_to(other) => return version_for(other, history, fresh)
    :push(count) => for item in items_from<T>(fresh, count) {
      vector = vector.push(item)
      items.push(item)
    }
    :pop(count) => for _ in 0..min(count, items.size) {
      (rest, last) = vector.pop() else panic("the list has an item")
      expect items.pop() == last
      vector = rest
    }
    :set(place) => if not items.is_empty() {
      at = gap(place, items.size - 1)
      vector = vector.set(at, T.numbered(fresh))
      items[at] = T.numbered(fresh)
    }
    :insert(place) => {
      at = gap(place, items.size)
      vector = vector.insert(at, T.numbered(fresh))
      items.insert(at, T.numbered(fresh))
    }
    :remove(place) => if not items.is_empty() {
      at = gap(place, items.size - 1)
      vector = vector.remove(at)
      items.remove(at)
    }
    :remove_range(a, b) => {
      (start, end) = (gap(min(a, b), items.size), gap(max(a, b), items.size))
      vector = vector.splice(start, end, Vector.new())
      items.remove_range(start, end)
    }
    :keep_left(place) => {
      at = gap(place, items.size)
      vector = vector.split(at).0
      items.truncate(at)
    }
    :keep_right(place) => {
      at = gap(place, items.size)
      vector = vector.slice(at, items.size)
      items.remove_range(0, at)
    }
    :rotate(place) => {
      at = gap(place, items.size)
      (left, right) = vector.split(at)
      vector = right.concat(left)
      items.rotate_left(at)
    }
    :append(which) => {
      other = version_for(which, history, fresh)
      vector = vector.concat(other.vector)
      items = items + other.items
    }
    :prepend(which) => {
      other = version_for(which, history, fresh)
      vector = other.vector.concat(vector)
      items = other.items + items
    }
    :splice(a, b, which) => {
      other = version_for(which, history, fresh)
      (start, end) = (gap(min(a, b), items.size), gap(max(a, b), items.size))
      vector = vector.splice(start, end, other.vector)
      items.replace_range(start, end, other.items)
    }
    :retype(place, removed, typed) => {
      start = gap(place, items.size)
      end = min(start + removed % 40, items.size)
      var cursor = vector.cursor(start)
      for _ in start..end { cursor.remove_next() }
      for item in items_from<T>(fresh, typed % 40) { cursor.insert_previous(item) }
      vector = cursor.vector()
      items.replace_range(start, end, items_from<T>(fresh, typed % 40))
    }
    :overwrite(place, count) => {
      start = gap(place, items.size)
      var cursor = vector.cursor(start)
      for at in start..min(start + count, items.size) {
        expect cursor.next() == items[at]
        cursor.set_previous(T.numbered(fresh + at - start))
        items[at] = T.numbered(fresh + at - start)
      }

      vector = cursor.vector()
    }
    :rebuild => vector = Vector.of(vector.list())
  }

  Version { vector, items }
}

// Joins can double the size at each step, so the number of steps bounds the plain list's.
pub type Steps = List<Step> where it.size <= 12

pub type Key =
  | right
  | left
  | peek
  | overwrite_next
  | overwrite_previous
  | type_ahead
  | type_behind
  | delete
  | backspace

pub data Caret { items: List<Int>, at: Int }

// Presses a key in both the cursor and the plain list.
pub fn press(key: Key, edit cursor: Cursor<Int>, edit caret: Caret, fresh: Int) {
  at = caret.at
  match key {
    :right => {
      expect cursor.next() == caret.items.get(at)
      if at < caret.items.size { caret.at += 1 }
    }
    :left => {
      expect cursor.previous() == caret.items.get(at - 1)
      if at > 0 { caret.at -= 1 }
    }
    :peek => expect cursor.peek_next() == caret.items.get(at)
      and cursor.peek_previous() == caret.items.get(at - 1)
    :overwrite_next => if at < caret.items.size {
      cursor.set_next(fresh)
      caret.items[at] = fresh
    }
    :overwrite_previous => if at > 0 {
      cursor.set_previous(fresh)
      caret.items[at - 1] = fresh
    }
    :type_ahead => {
      cursor.insert_next(fresh)
      caret.items.insert(at, fresh)
    }
    :type_behind => {
      cursor.insert_previous(fresh)
      caret.items.insert(at, fresh)
      caret.at += 1
    }
    :delete => if at < caret.items.size { expect cursor.remove_next() == caret.items.remove(at) }
    :backspace => if at > 0 {
      expect cursor.remove_previous() == caret.items.remove(at - 1)
      caret.at -= 1
    }
  }
}
