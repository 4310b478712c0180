// A group as it's being edited, when its clauses may be only half filled in.
import unicode
import ./directory { Directory }
import ./groups { Clause, Condition, Group, GroupId, Groups, Mode, Rule }
import ./job { Employment, Family, Field, Level, Office }
import ./lookalikes
import ./person_choice { PersonChoice }
import ./roster { Roster }

pub table Topic | label: Str        | field: Field? | yes: Str | no: Str {
  department    | "Department code" | :department   | "is"     | "is not"
  office        | "Office"          | :office       | "is"     | "is not"
  family        | "Job family"      | :family       | "is"     | "is not"
  level         | "Level"           | :level        | "is"     | "is not"
  employment    | "Employment"      | :employment   | "is"     | "is not"
  manager       | "Reporting line"  | none          | "under"  | "not under"
  group         | "Group"           | none          | "in"     | "not in"
}

pub type Sense = yes | no

pub data DraftClause {
  key id: Int,
  topic: Topic = :department,
  sense: Sense = :yes,
  values: List<Text> = [],
  unpicked: Text = "",  // What has been typed after the values, and isn't yet one of them.
  manager: PersonChoice = PersonChoice.blank(),
  group: GroupId? = none,
}

pub data Draft {
  name: Text = "",
  grants: Text = "",
  mode: Mode = :all,
  clauses: List<DraftClause> = [DraftClause { id: 0 }],
}

// What has to be done before a draft is a rule.
pub type Gap =
  | no_clauses
  | unpicked(number: Int)
  | unfinished(number: Int)
  | group_gone(number: Int)

pub fn Draft.of(group: Group, roster: Roster) -> Draft {
  clauses = List.filled_by(
    group.rule.clauses.size,
    id => DraftClause.of(id, group.rule.clauses[id], roster),
  )
  Draft { name: group.name, grants: group.grants, mode: group.rule.mode, clauses }
}

fn DraftClause.of(id: Int, clause: Clause, roster: Roster) -> DraftClause {
  blank = DraftClause { id, sense: if clause.is_negated { :no } else { :yes } }
  match clause.condition {
    :detail(field, values) => DraftClause { ..blank, topic: topic_of(field), values }
    :under(manager) => DraftClause {
      ..blank,
      topic: :manager,
      manager: PersonChoice.of(manager, roster),
    }
    :member_of(group) => DraftClause { ..blank, topic: :group, group }
  }
}

fn topic_of(field: Field) -> Topic {
  Topic.all.first_where(topic => topic.field == field) else panic("every field has a topic")
}

// What was chosen for the old topic is dropped, since an office is never a level.
pub fn DraftClause.change_topic(edit self, topic: Topic) {
  self = DraftClause { id: @id, topic, sense: @sense }
}

pub fn Draft.add_clause(edit self) {
  @clauses.push(DraftClause { id: @clauses.map(it => it.id + 1).max() else 0 })
}

pub fn Draft.remove_clause(edit self, id: Int) { @clauses.retain(it => it.id != id) }

// Another tab may have removed the group since it was picked.
pub fn DraftClause.has_lost_group(self, existing: Groups) -> Bool {
  @group is some(id) and not existing.has(id)
}

fn DraftClause.has_unpicked_text(self) -> Bool {
  not unicode.trim(@unpicked).is_empty() or not unicode.trim(@manager.unpicked()).is_empty()
}

fn DraftClause.finish(self) -> Clause? {
  condition: Condition = if @topic.field is some(field) {
    if @values.is_empty() { return none }
    :detail(field, @values)
  } else if @topic == :manager {
    :under(try @manager.person)
  } else {
    :member_of(try @group)
  }

  Clause { condition, is_negated: @sense == :no }
}

pub fn Draft.finish(self, existing: Groups) -> Group fails Gap {
  // "All" of no clauses would let the whole company in, and so might dropping an unfinished one.
  claim if succeeds { result.rule.clauses.size == @clauses.size > 0 }

  // Nothing that has been typed is dropped.
  claim if succeeds {
    every clause in @clauses {
      unicode.trim(clause.unpicked).is_empty()
        and (clause.manager.person is not none or unicode.trim(clause.manager.text).is_empty())
    }
  }

  // Each clause about a group names the one that was picked, and that group is still there.
  claim if succeeds {
    every at, clause in @clauses {
      if clause.topic == :group {
        clause.group is some(id)
          and existing.has(id)
          and result.rule.clauses[at].condition == :member_of(id)
      }
    }
  }

  if @clauses.is_empty() { fail Gap.no_clauses }
  if @clauses.find_where(it => it.has_unpicked_text()) is some(at) { fail Gap.unpicked(at + 1) }

  var clauses = List<Clause>()
  for at, clause in @clauses {
    if clause.has_lost_group(existing) { fail Gap.group_gone(at + 1) }
    clauses.push(clause.finish() else fail Gap.unfinished(at + 1))
  }

  Group {
    name: lookalikes.tidy_name(@name),
    grants: unicode.trim(@grants),
    rule: Rule { mode: @mode, clauses },
  }
}

// The values that a clause about this field can choose from, each with its label.
pub fn choices(field: Field, source: Directory) -> List<(Text, Text)> {
  labels: List<Str> = match field {
    :department => return source.departments.map((_, it) => (it.code, it.label()))
    :office => Office.all.map(it => it.label)
    :family => Family.all.map(it => it.label)
    :level => Level.all.map(it => it.label)
    :employment => Employment.all.map(it => it.label)
  }

  labels.map(label => (Text(label), Text(label)))
}
