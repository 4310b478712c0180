// The form that takes HR's list, pasted or from a file.
import browser
import icons { Icon }
import uploads
import extra/code_view
import ../ids
import ../rules/change { Change }
import ../rules/hr_list { Fault }
import ../rules/spreadsheet { Spreadsheet }
import ../rules/wording
import ../state
import ./form { ChangeForm }

const example = """
  Action,Number,Name,Department,Manager,Family,Level,Office,Employment
  transfer,17,Farah Costa,SAL-210,205,Sales,,,
  hire,601,Ada Quinn,ENG-415,16,Engineering,Senior,London,Employee
  leave,566,Hana Sato,,,,,,
  department,,Reliability,ENG-415,,,,,
  """

pub view ListForm() {
  var text = ""
  var unreadable_file: Text? = none
  var first_id = ids.draw()
  live parsed = Spreadsheet.of(@text)
  live reading = hr_list.read(@parsed, state.company.directory, @first_id)
  live hint: Text = match @reading {
    :no_rows if @text.is_blank() => "Paste a list, or choose its file."
    :no_rows => "The list has no rows."
    :faulty(_) => "Mend each line, and then stage the list."
    :ready(_) => ""
  }

  fn enter(typed: Str) { (@text, @unreadable_file) = (typed, none) }

  action open(file: File) {
    restart if running

    if await Files.read_text(file) is some(contents) {
      enter(contents)
    } else {
      @unreadable_file = Files.name(file)
    }
  }

  <ChangeForm
    title="Stage a list"
    next={if @reading is :ready(list) { Change.reorganize(list) } else { none }}
    hint={@hint}
  >
    // In this field, Escape lets Tab move on. It mustn't also close the form and lose the text.
    <div class="field" on.keydown.escape.prevent={{}} on.input={@unreadable_file = none}>
      <code_view.CodeField
        aria-label="HR's list"
        indent="\t"
        placeholder={example}
        value={edit @text}
      />
    </div>
    <small class="muted">
      "Paste CSV, or cells from a spreadsheet, with the header. Department is a code, and Manager is a number. A transfer's blank cells change nothing, and a hire needs every cell."
    </small>
    <div class="row">
      <uploads.FileButton
        accept=".csv,.tsv,.txt"
        multiple={false}
        on.files={for file in value { open(file) }}
      >
        <Icon name={icons.upload}/>"Choose a file"
      </uploads.FileButton>
      <button type="button" class="ghost" disabled={not @text.is_blank()} on.click={enter(example)}>
        "Use the example"
      </button>
    </div>
    if @unreadable_file is some(name) {
      <p class="alert danger" role="alert">"{name} couldn't be read. Save it as CSV in UTF-8."</p>
    }
    if not @parsed.ignored.is_empty() {
      <p class="alert warning ignored">
        "{wording.series(@parsed.ignored, "and")} {if @parsed.ignored.size == 1 { "is" } else { "are" }} ignored."
      </p>
    }
    match @reading {
      :faulty(faults) => <Faults faults={faults}/>
      :ready(list) => <p class="counts">"The list has {wording.count_actions(list)}."</p>
      :no_rows => {}
    }
  </ChangeForm>
}

view Faults(faults: List<Fault>) {
  <div class="faults">
    <p class="loss" role="alert">
      "The list is refused, for {faults.size.with_noun("bad line", "bad lines")}."
    </p>
    <ul tabindex="0" aria-label="Bad lines">
      for fault in faults {
        <li><b>"Line {fault.line}:"</b>" {fault.reasons.join(" ")}"</li>
      }
    </ul>
  </div>
}
