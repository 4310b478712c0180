// Random reorganizations of the small company, checked against the model.
import random
import ./actions { Action }
import ./causes
import ./chain_checks { check_chains }
import ./draws { draw_among_lists, draw_change, draw_edit, with_random_managers, with_random_staff }
import ./fixtures { ben, bens_team, small_company }
import ./model
import ./plan { Plan }
import ./plan_checks { Books, check_accept_only, check_preview, check_step, check_trial }
import ./roster { Roster }

test "any reorganization is previewed and explained as the model says" (actions: List<Action>) {
  set_time_limit(120s)

  var current = Plan.of(small_company()), books = Books { accepted: small_company() }
  for action in actions {
    match action {
      :accept => {
        current.accept()
        books = Books { accepted: model.outcome(books.accepted, books.staged) }
      }
      :accept_only(position) => if position < books.staged.size {
        check_accept_only(edit current, edit books, position)
      }
      :discard => {
        current.discard()
        books.staged.clear()
      }
      :unstage(position) => if position < books.staged.size {
        rest = books.staged[..position] + books.staged[position + 1..]
        check_step(edit books, rest, () => current.unstage(position))
      }
      else => if action.change(books.accepted.groups) is some(next) {
        check_trial(current, books, next)
        check_step(edit books, books.staged_with(next), () => current.stage([next]))
      }
    }

    check_preview(current, books)
  }
}

// A list of actions seldom moves several managers in one line.
test "any redrawing of the reporting lines is explained as the model says" (seed: u64) {
  set_time_limit(120s)

  var rng = random.new(seed)
  for _ in 0..10 {
    was = with_random_managers(small_company(), edit rng)
    now = with_random_managers(small_company(), edit rng)
    (before, after) = (Roster.of(was), Roster.of(now))
    for person in 0..6 {
      if model.is_under(was, person, ben) == model.is_under(now, person, ben) { continue }
      check_chains(was, now, person, bens_team, causes.explain(before, after, person, bens_team))
    }
  }
}

test "so is any redrawing in which managers are hired and leave" (seed: u64) {
  set_time_limit(120s)

  var rng = random.new(seed)
  (earlier, later) = (List.filled_by(7, id => id), List.filled_by(9, id => id))
  for _ in 0..10 {
    top = rng.below(9)
    was = with_random_staff(earlier, earlier, top, edit rng)
    now = with_random_staff(later, later.filter(_ => rng.below(4) > 0), top, edit rng)
    (before, after) = (Roster.of(was), Roster.of(now))
    for person in later {
      is_in = model.is_member(now, person, bens_team)
      expect after.is_member(person, bens_team) == is_in
      if model.is_member(was, person, bens_team) == is_in { continue }
      check_chains(was, now, person, bens_team, causes.explain(before, after, person, bens_team))
    }
  }
}

// Most generated lists are refused, so few would be built on, or unstaged from under another.
test "lists among other changes are staged, unstaged and explained as the model says" (seed: u64) {
  set_time_limit(120s)

  var rng = random.new(seed)
  var current = Plan.of(small_company()), books = Books { accepted: small_company() }
  for round in 0..60 {
    if rng.below(6) == 0 and not books.staged.is_empty() {
      position = rng.below(books.staged.size)
      rest = books.staged[..position] + books.staged[position + 1..]
      check_step(edit books, rest, () => current.unstage(position))
    } else {
      next = draw_among_lists(edit rng)
      check_step(edit books, books.staged_with(next), () => current.stage([next]))
    }

    if round % 10 == 9 { check_preview(current, books) }
    if round == 29 {
      current.accept()
      books = Books { accepted: model.outcome(books.accepted, books.staged) }
    }
  }
}

test "changes that are accepted one at a time, in any order, end where accepting all would" (
  seed: u64,
) {
  set_time_limit(120s)

  var rng = random.new(seed)
  var current = Plan.of(small_company()), books = Books { accepted: small_company() }
  for _ in 0..30 {
    next = if rng.below(2) == 0 {
      draw_among_lists(edit rng)
    } else {
      draw_change(edit rng).change(Map()) else panic("only changes are drawn")
    }

    check_step(edit books, books.staged_with(next), () => current.stage([next]))
  }

  all_at_once = model.outcome(books.accepted, books.staged)
  for _ in 0..60 {
    if books.staged.is_empty() { break }
    check_accept_only(edit current, edit books, rng.below(books.staged.size))
    expect current.accepted.company == books.accepted and current.staged == books.staged
  }

  check_preview(current, books)
  current.accept()
  expect model.essence(current.accepted.company) == model.essence(all_at_once)
}

// Generated lists seldom give one move several causes, or one cause several routes. Here every
// group is tangled with the others, and a dozen changes are staged at once.
test "a busy reorganization of tangled groups is explained as the model says" (seed: u64) {
  set_time_limit(120s)

  var rng = random.new(seed)
  for _ in 0..5 {
    var books = Books { accepted: small_company() }
    for group in 10..=15 {
      edited = draw_edit(edit rng, group).change(Map()) else panic("an edit is a change")
      books.accepted = model.outcome(books.accepted, [edited])
    }

    var current = Plan.of(books.accepted)
    for _ in 0..12 {
      next = draw_change(edit rng).change(Map()) else panic("only changes are drawn")
      check_step(edit books, books.staged_with(next), () => current.stage([next]))
    }

    check_preview(current, books)
  }
}
