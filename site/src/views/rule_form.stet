// The form that creates a group, or edits one.
import icons { Icon }
import text_search
import widgets/combobox { Option }
import ../ids
import ../rules/change { Change }
import ../rules/draft { Draft, DraftClause, Gap, Sense, Topic }
import ../rules/groups { Group, GroupId }
import ../rules/job { Field }
import ../rules/wording
import ../state
import ./form { ChangeForm }
import ./person_picker { PersonPicker }

// `id` is none for a new group.
pub view RuleForm(id: GroupId?) {
  // A form stages the whole group, so it has to know of any version that it would replace.
  var seen = latest_version(id)
  var form = latest_version(id).map(it => Draft.of(it, state.current.proposed)) else Draft {}
  var drawn_id = ids.draw()
  live is_outdated = latest_version(id) != @seen
  live review = Review.of(@form, id else state.current.unused_group_id(@drawn_id))

  <ChangeForm
    title={if id is none { "New group" } else { "Edit group" }}
    next={@review.next}
    hint={if @is_outdated { "Keep your version, or cancel to keep theirs." } else { @review.hint }}
  >
    if @is_outdated {
      <OutdatedNotice latest={latest_version(id)} on.overrule={@seen = latest_version(id)}/>
    }
    <div class="fields">
      <label>"Name" <input maxlength="60" value={edit @form.name}/></label>
      <label>"What it grants" <input maxlength="120" value={edit @form.grants}/></label>
    </div>
    <p class="mode">
      "Its members are those who match"
      <select aria-label="How many clauses must match" value={edit @form.mode}>
        <option value="all">"all"</option>
        <option value="any">"any"</option>
      </select>
      "of these:"
    </p>
    <div class="clauses" tabindex="-1">
      for at, clause in @form.clauses {
        // allow(old-index): the number is only used in labels.
        <ClauseRow
          number={at + 1}
          clause={edit @form.clauses[at]}
          on.remove={@form.remove_clause(clause.id)}
        />
      }
      <button type="button" class="ghost small" on.click={@form.add_clause()}>
        <Icon name={icons.plus}/>"Add a clause"
      </button>
    </div>
  </ChangeForm>
}

fn latest_version(id: GroupId?) -> Group? { copy try state.company.groups.get(try id) }

view OutdatedNotice(latest: Group?, on.overrule) {
  <div class="alert warning outdated" role="alert">
    if latest is some(group) {
      <p>"Another tab has changed this group since you opened it. It's now:"</p>
      <p><b>{group.name}</b>" " <small>{group.grants}</small></p>
      <p>{wording.rule_text(group.rule, state.current.proposed)}</p>
    } else {
      <p>"Another tab has deleted this group since you opened it."</p>
    }
    <button type="button" class="small" on.click={on.overrule()}>"Keep my version"</button>
  </div>
}

// The change so far, and what's still to be done.
data Review { next: Change? = none, hint: Text = "" }

// A rule is previewed before it has a name.
fn Review.of(form: Draft, id: GroupId) -> Review {
  group = form.finish(state.company.groups) catch gap { return Review { hint: hint_for(gap) } }
  if state.company.groups.get(id) == group { return Review { hint: "Nothing has changed yet." } }
  if not group.name.is_empty() { return Review { next: :save_group(id, group) } }
  unnamed = Group { ..group, name: "This group" }
  Review { next: :save_group(id, unnamed), hint: "Give the group a name." }
}

fn hint_for(gap: Gap) -> Text {
  match gap {
    :no_clauses => "A rule needs at least one clause."
    :unpicked(number) => "Pick what you've typed in clause {number}, or clear it."
    :unfinished(number) => "Finish clause {number}, or remove it."
    :group_gone(number) => "Pick another group for clause {number}, or remove it."
  }
}

view ClauseRow(number: Int, edit clause: DraftClause, on.remove) {
  <div class="clause">
    <select
      aria-label="Topic of clause {number}"
      value={@clause.topic}
      on.change={@clause.change_topic(value)}
    >
      for topic in Topic.all { <option value={topic.name}>{topic.label}</option> }
    </select>
    <select aria-label="Test of clause {number}" value={edit @clause.sense}>
      <option value={Sense.yes.name}>{@clause.topic.yes}</option>
      <option value={Sense.no.name}>{@clause.topic.no}</option>
    </select>
    <div class="object">
      if @clause.topic.field is some(field) {
        <ValuesField
          key={field}
          label="Values of clause {number}"
          field={field}
          values={edit @clause.values}
          unpicked={edit @clause.unpicked}
        />
      } else if @clause.topic == :manager {
        <PersonPicker label="Manager of clause {number}" choice={edit @clause.manager}/>
      } else {
        <GroupField
          label="Group of clause {number}"
          chosen={edit @clause.group}
          is_gone={@clause.has_lost_group(state.company.groups)}
        />
      }
    </div>
    <button
      type="button"
      class="ghost icon"
      aria-label="Remove clause {number}"
      on.click={on.remove()}
    >
      <Icon name={icons.trash_2}/>
    </button>
  </div>
}

view ValuesField(label: Str, field: Field, edit values: List<Text>, edit unpicked: Text) {
  live all = draft.choices(field, state.company.directory)
    .map(((value, words)) => Option { value, label: words })
  live chosen = @values.map(value => @all.first_where(it => it.value == value)
    else Option { value, label: "{value} (not in use)" })

  <combobox.MultiSelect
    aria-label={label}
    placeholder={if @values.is_empty() { "Choose one or more" } else { "or…" }}
    chosen={@chosen}
    options={@all.filter(it => text_search.contains(it.label, @unpicked))}
    on.search={@unpicked = value}
    on.change={@values = value.map(it => it.value)}
  />
}

// It offers every group, even those that would make a cycle, so that the cycle can be shown.
view GroupField(label: Str, edit chosen: GroupId?, is_gone: Bool) {
  live listed = state.company.groups.map((id, group) => (group.name, id)).sorted()

  <select aria-label={label} value={edit @chosen}>
    <option value="">"Choose a group"</option>
    if is_gone and @chosen is some(id) { <option value="{id}" disabled>"(gone)"</option> }
    for (name, id) in @listed key id { <option value="{id}">{name}</option> }
  </select>
  if is_gone {
    <p class="gone loss" role="alert">"The group that this clause named is gone."</p>
  }
}
