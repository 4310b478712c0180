import ../rules/model
import ../rules/plan { Plan }

test "ENG-410 isn't promised a new code once another department has it" {
  changes: List<Change> = [
    :recode(Int(Unit.platform), "ABC-1"),
    :recode(Int(Unit.customs), "ENG-410"),
  ]
  expect Idea.recode.change(Plan.of(halcyon.company(), changes).proposed.company) is none
}

// What the idea's button says will come about.
fn is_as_promised(idea: Idea, was: Company, now: Company) -> Bool {
  match idea {
    :recode => was.directory.departments.keys()
          .first_where(it => model.code_of(was, it) == "ENG-410")
        is some(id)
      and now.directory.departments[id].code == "PLT-700"
    :transfer => model.detail(was, farah_costa, :department) != "SAL-210"
      and model.detail(now, farah_costa, :department) == "SAL-210"
    :reorganize => [was, now].map(
      it => it.directory.people[freya_mensah].manager == Int(Chief.operating)
    ) == [false, true]
    :loosen => [was, now].map(it => model.names(it, Int(Sample.console), Int(Sample.contingent)))
      == [true, false]
    :circle => has_cycle(now)
  }
}

test "whatever has been changed before, an idea that's offered does what it says" {
  start = halcyon.company()
  earlier: List<Change> = Idea.all.filter(it => it != :circle).filter_map(it => it.change(start))
    + [
      :recode(Int(Unit.platform), "ABC-1"),
      :merge(Int(Unit.platform), Int(Unit.europe)),
      :transfer(Transfer { person: farah_costa, department: Int(Unit.legal), family: :sales }),
      :transfer(Transfer { person: freya_mensah, manager: Int(Chief.legal) }),
    ]
  was = model.outcome(start, [each(earlier)])
  for idea in Idea.all {
    next = idea.change(was) else continue
    expect is_as_promised(idea, was, model.outcome(was, [next]))
  }
}

test "an idea that's done isn't offered, though a department remembers a code that's in use" {
  start = halcyon.company()
  var current = Plan.of(start, [
    Idea.reorganize.change(start) else panic("it's offered at first"),
    :recode(Int(Unit.platform), "ABC-1"),
    :recode(Int(Unit.customs), "ENG-410"),
    :recode(Int(Unit.customs), "ABC-2"),
  ])
  for _ in 0..3 { current.accept_only(0) }
  current.discard()
  expect Idea.reorganize.change(current.proposed.company) is none
}
