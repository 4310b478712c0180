import unicode
import ./draft { Draft }
import ./fixtures { all_of, ben, has, small_company }
import ./groups { Group }
import ./plan { Plan }
import ./roster { Refusal }

fn named(name: Str) -> Group { all_of(name, [has(:under(ben))]) }

fn as_entered(name: Str) -> Group { Draft.of(named(name)).finish(Map()) }

// Both ends of each range that Unicode says to ignore, and some that it leaves out, such as
// controls.
fn invisible_characters() -> List<Char> {
  ends = unicode.property_ranges("Default_Ignorable_Code_Point") else panic("it's a property")
  (ends + [0x1, 0x1b, 0x7f, 0x9f, 0xfff9, 0xfffc]).map(code => Char(code))
}

test "no character that draws nothing makes a name new, wherever it's put" {
  name = "Ben's team"
  var current = Plan.of(small_company())
  for hidden in invisible_characters() {
    spellings = List.filled_by(name.size + 1, at => "{name[..at]}{hidden}{name[at..]}")
    for typed in spellings + ["Ben's {hidden} team", "{hidden} BÉN'S TEAM {hidden}{hidden}"] {
      expect current.stage([:save_group(99, as_entered(typed))]) fails Refusal {
        problem: :name_taken(_),
        ..,
      }
    }
  }
}

test "a name that draws nothing is no name" {
  for hidden in invisible_characters() + ['\u{2800}'] {
    expect as_entered("{hidden}").name == "" and as_entered("{hidden} {hidden}").name == ""
  }
}
