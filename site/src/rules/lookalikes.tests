import json
import ./draft { Draft }
import ./fixtures { all_of, ben, bens_team, engineers, has, sales, small_company }
import ./groups { Group }
import ./plan { Plan }
import ./roster { Refusal, Roster }
import ./saved { Saved }

fn named(name: Str) -> Group { all_of(name, [has(:under(ben))]) }

fn as_entered(name: Str) -> Group {
  Draft.of(named(name), Roster.of(small_company())).finish(Map())
}

// Both ends of each range that Unicode says to ignore, and some that it leaves out, such as
// controls.
fn invisible_characters() -> List<Char> {
  ends = unicode.property_ranges("Default_Ignorable_Code_Point") else panic("it's a property")
  (ends + [0x1, 0x1b, 0x7f, 0x9f, 0xfff9, 0xfffc]).map(code => Char(code))
}

test "no character that draws nothing makes a name new, wherever it's put" {
  name = "Ben's team"
  var current = Plan.of(small_company())
  for hidden in invisible_characters() {
    spellings = List.filled_by(name.size + 1, at => "{name[..at]}{hidden}{name[at..]}")
    for typed in spellings + ["Ben's {hidden} team", "{hidden} BÉN'S TEAM {hidden}{hidden}"] {
      expect current.stage([:save_group(99, as_entered(typed))]) fails Refusal {
        problem: :name_taken(_),
        ..,
      }
    }
  }
}

test "a name that draws nothing is no name" {
  for hidden in invisible_characters() + ['\u{2800}'] {
    expect as_entered("{hidden}").name == "" and as_entered("{hidden} {hidden}").name == ""
  }
}

test "a name keeps its joiners, and spaces and other alphabets still make it new" {
  var current = Plan.of(small_company())
  for name in ["👩\u{200d}💻 team", "Ben'steam", "\u{412}en's team"] {
    current.stage([:save_group(99, as_entered(name))])
    expect current.group_name(99) == name
  }
}

const twin = named("Ben's\u{200b} team")

test "unstaging can't bring two such names together" {
  var current = Plan.of(small_company())
  current.stage([:save_group(bens_team, named("Crew")), :save_group(99, twin)])
  expect current.unstage(0) fails Refusal { problem: :name_taken(_), .. }
}

test "a save that has such a pair opens and can be changed, but gets no more of them" {
  var kept = Saved { company: small_company() }
  if each(false, true) {
    kept.company.groups[99] = twin
  } else {
    kept.staged.push(:save_group(99, twin))
  }

  expect saved.read_saved(json.encode(kept)) == kept
  var current = Plan.of(kept.company, kept.staged)
  current.stage([:recode(sales, "SAL-2"), :save_group(99, Group { ..twin, grants: "Cake" })])
  current.unstage(0)
  expect current.stage([:save_group(engineers, named("Ben's team\u{2060}"))]) fails _
  current.accept()

  // Mending the pair can be taken back.
  current.stage([:save_group(bens_team, named("Crew"))])
  expect current.stage([:save_group(99, named("Crew\u{200b}"))]) fails _
  expect current.stage([:save_group(engineers, named("Ben's team"))]) fails _
  expect current.unstage(0) succeeds
}
