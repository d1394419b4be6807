// Finds old hours that were never ended. A drawing *lingers under* a later one if neither has a
// `to` and they have a client in common. Then there's no telling whether the new hours replace the
// old or add to them.
import ./calendar { OpenDays }
import ./drawing { Drawing, Mark }

spec fn has_for_ever(drawing: Drawing, letter: Char) -> Bool {
  drawing.days.to is none
    and ((any _, strip in drawing.weekly { strip.has(:client(letter)) })
      or any _, strip in drawing.dated { strip.has(:client(letter)) })
}

spec fn lingers_under(earlier: Drawing, later: Drawing, letter: Char) -> Bool {
  has_for_ever(earlier, letter)
    and has_for_ever(later, letter)
    and later.days.from is some(second)
    and not (earlier.days.from is some(first) and first >= second)
}

pub spec fn none_lingers(drawings: [Drawing]) -> Bool {
  every earlier in drawings {
    every later in drawings {
      every letter: Char { not lingers_under(earlier, later, letter) }
    }
  }
}

// Once there are new hours for a client for good, the old ones only work for that client up to a
// date that the roster gives.
pub proof fn old_hours_end(drawings: [Drawing], earlier: Drawing, later: Drawing, letter: Char) {
  require none_lingers(drawings), drawings.has(earlier), drawings.has(later)
  require starts_before(earlier.days, later.days), later.days.to is none
  require any reading: Int { later.mark_at(reading) == :client(letter) }
  claim every reading: Int {
    if earlier.mark_at(reading) == :client(letter) {
      earlier.days.to is some(last) and reading < (last + 1) * 1440 + earlier.scale.start
    }
  }

  prove not lingers_under(earlier, later, letter)
}

// `earlier` and `later` are positions among one person's drawings.
pub data Pair { earlier: Size, later: Size, letter: Char }

// Returns the first drawing that another lingers under, along with that other.
pub fn find(drawings: [Drawing]) -> Pair? {
  claim (result is none) == none_lingers(drawings)
  claim if result is some(pair) {
    lingers_under(drawings[pair.earlier], drawings[pair.later], pair.letter)
  }

  earliest = earliest_by_letter(drawings)
  for later, drawing in drawings {
    invariant every done in 0..later {
      every letter: Char {
        if has_for_ever(drawings[done], letter) {
          not starts_before(drawings[earliest[letter]].days, drawings[done].days)
        }
      }
    }

    for letter in endless_letters(drawing) {
      earlier = earliest[letter]
      if starts_before(drawings[earlier].days, drawing.days) {
        prove lingers_under(drawings[earlier], drawings[later], letter)
        return Pair { earlier, later, letter }
      }
    }
  }

  none
}

// No `from` is earlier than any date.
fn starts_before(one: OpenDays, other: OpenDays) -> Bool {
  second = other.from else return false
  first = one.from else return true
  first < second
}

// For each letter, returns the position of the drawing that starts first, of those that have it for
// ever. This saves comparing every pair.
fn earliest_by_letter(drawings: [Drawing]) -> Map<Char, Size> {
  claim has_earliest(result, drawings, drawings.size)

  var earliest = Map<Char, Size>()
  for at, drawing in drawings {
    invariant has_earliest(earliest, drawings, at)

    letters = endless_letters(drawing)
    for count, letter in letters {
      invariant has_earliest(earliest, drawings, at)
      invariant every other in letters[..count] { is_no_later(earliest, drawings, at, other) }

      edit first = earliest.get_or_insert(letter, at)
      if starts_before(drawing.days, drawings[first].days) { first = at }
    }
  }

  earliest
}

// `earliest` is right as far as the first `count` drawings go.
spec fn has_earliest(earliest: Map<Char, Size>, drawings: [Drawing], count: Int) -> Bool {
  (every letter, at in earliest { at < drawings.size and has_for_ever(drawings[at], letter) })
    and every at in 0..count {
      every letter: Char {
        if has_for_ever(drawings[at], letter) { is_no_later(earliest, drawings, at, letter) }
      }
    }
}

spec fn is_no_later(earliest: Map<Char, Size>, drawings: [Drawing], at: Int, letter: Char) -> Bool {
  earliest.get(letter) is some(first) and not starts_before(drawings[at].days, drawings[first].days)
}

fn endless_letters(drawing: Drawing) -> List<Char> {
  claim every letter: Char { result.has(letter) == has_for_ever(drawing, letter) }

  var letters = List<Char>()
  if drawing.days.to is not none { return letters }
  for _, strip in drawing.weekly { add_letters(strip, edit letters) }
  for _, strip in drawing.dated { add_letters(strip, edit letters) }
  letters
}

fn add_letters(strip: [Mark], edit letters: List<Char>) {
  claim every letter: Char {
    letters.has(letter) == ((old letters).has(letter) or strip.has(:client(letter)))
  }

  for mark in strip {
    if mark is :client(letter) { letters.push_unique(letter) }
  }
}
