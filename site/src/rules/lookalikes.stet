// Names that differ only by characters that draw nothing. A name keeps those, since some join
// letters or emoji, and they're left out when it's compared.
import text_search
import unicode
import ./groups { GroupId, Groups }

// U+FFF9 to U+FFFC mark notes and pictures in pasted text.
fn draws_nothing(c: Char) -> Bool {
  unicode.is_default_ignorable(c) or unicode.category(c) == :control or c is '\u{fff9}'..='\u{fffc}'
}

const braille_blank = '\u{2800}'

pub fn as_drawn(name: Str) -> Text {
  var drawn = ""
  for c in name.chars {
    if c.is_space() or c == braille_blank {
      drawn.push(' ')
    } else if not draws_nothing(c) {
      drawn.push_char(c)
    }
  }

  unicode.words(drawn).join(" ")
}

// Drops extra spaces. A name that would draw nothing is no name.
pub fn tidy_name(typed: Str) -> Text {
  if as_drawn(typed).is_empty() { return "" }

  // A byte order mark draws nothing, but `words` would make a space of it.
  unicode.words(typed.replace("\u{feff}", "")).join(" ")
}

pub fn key_of(name: Str) -> Text { text_search.fold(as_drawn(name)) }

// Both groups had just the names that they have now.
fn is_named_as_in(earlier: Groups, now: Groups, first: GroupId, second: GroupId) -> Bool {
  earlier.has(first)
    and earlier[first].name == now[first].name
    and earlier.has(second)
    and earlier[second].name == now[second].name
}

// An old save may already have two names that look alike, and has to go on working. So a pair only
// counts if it's neither accepted nor previewed already.
pub spec fn is_new_pair(
  accepted: Groups,
  previewed: Groups,
  next: Groups,
  first: GroupId,
  second: GroupId,
) -> Bool {
  first != second
    and next.has(first)
    and next.has(second)
    and key_of(next[first].name) == key_of(next[second].name)
    and not is_named_as_in(accepted, next, first, second)
    and not is_named_as_in(previewed, next, first, second)
}

pub fn find_new_pair(accepted: Groups, previewed: Groups, next: Groups) -> (GroupId, GroupId)? {
  claim if result is some((first, second)) {
    is_new_pair(accepted, previewed, next, first, second)
  } else {
    every first: GroupId {
      every second: GroupId { not is_new_pair(accepted, previewed, next, first, second) }
    }
  }

  // At least one of a new pair has a new name.
  for second, renamed in next {
    invariant every done, group in next {
      _rest.has(done)
        or previewed.get(done)?.name == group.name
        or every first: GroupId { not is_new_pair(accepted, previewed, next, first, done) }
    }

    if previewed.get(second)?.name == renamed.name { continue }
    for first, other in next {
      if first != second
          and key_of(other.name) == key_of(renamed.name)
          and not is_named_as_in(accepted, next, first, second) {
        return (first, second)
      }
    }
  }

  none
}
