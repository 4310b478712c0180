// Every question that the page asks before it changes what's accepted. The functions at the top say
// whether there's anything to ask, and those below them put it into words.
import ./movement { Totals, Unpreviewed, Wipeouts }
import ./plan { Plan }
import ./roster { Roster }
import ./wording { series, series_of_counts }

// `yes` is the label of the button that goes ahead.
pub data Question { title: Text, detail: Text, yes: Text }

// `next` is what would be accepted, whether that's all of the staged changes or just one.
pub fn before_accepting(current: Plan, next: Roster) -> Question? {
  wipeouts = movement.wipeouts(current.accepted, next)
  unpreviewed = movement.unpreviewed(current.accepted, next, current.proposed)
  if wipeouts.is_empty() and unpreviewed.is_empty() { return none }
  word_accepting(wipeouts, unpreviewed, current)
}

// `verb` is Undo or Redo.
pub fn before_retracing(verb: Str, current: Plan, next: Roster) -> Question? {
  if current.accepted == next { return none }
  totals = movement.totals(movement.compare(current.accepted, next))
  word_retracing(verb, totals, movement.wipeouts(current.accepted, next), current)
}

pub const before_starting_over = Question {
  title: "Start over?",
  detail: "The sample company replaces everything that you've staged or accepted.",
  yes: "Reset",
}

fn word_accepting(wipeouts: Wipeouts, unpreviewed: Unpreviewed, current: Plan) -> Question {
  title: Text = match (wipeouts.emptied.size, wipeouts.replaced.size) {
    (0, 0) => "Make moves that the preview doesn't have?"
    (emptied, 0) => "Empty {emptied.with_noun("group", "groups")}?"
    (0, replaced) => "Replace everyone in {replaced.with_noun("group", "groups")}?"
    (emptied, replaced) => "Empty {emptied.with_noun("group", "groups")}, and replace everyone in {replaced.with_noun("other", "others")}?"
  }

  sentences = unpreviewed_sentences(unpreviewed, current) + wipeout_sentences(wipeouts, current)
  Question { title, detail: sentences.join(" "), yes: "Accept anyway" }
}

fn word_retracing(verb: Str, totals: Totals, wipeouts: Wipeouts, current: Plan) -> Question {
  var counts = wording.count_moves(totals)
  if not wipeouts.emptied.is_empty() {
    counts.push("{wipeouts.emptied.size.with_noun("group", "groups")} left empty")
  }

  sentences = ["There would be {series(counts, "and")}."] + wipeout_sentences(wipeouts, current)
  Question {
    title: "{verb} a change to what's accepted?",
    detail: sentences.join(" "),
    yes: "{verb} anyway",
  }
}

pub fn unpreviewed_sentences(unpreviewed: Unpreviewed, current: Plan) -> List<Text> {
  if unpreviewed.is_empty() { return [] }
  arrivals = unpreviewed.values().sum(moves => Int(moves.arrivals.size))
  departures = unpreviewed.values().sum(moves => Int(moves.departures.size))
  counts =
    series_of_counts([(arrivals, "arrival", "arrivals"), (departures, "departure", "departures")])
  names = series(unpreviewed.map((id, _) => Text(current.group_name(id))), "and")
  ["By itself, this change makes {counts} that the preview doesn't have, in {names}."]
}

// A sentence for each kind that there is.
fn wipeout_sentences(wipeouts: Wipeouts, current: Plan) -> List<Text> {
  emptied = wipeouts.emptied.map(id => Text(current.group_name(id)))
  replaced = wipeouts.replaced.map(id => Text(current.group_name(id)))
  var sentences = List<Text>()
  if not emptied.is_empty() {
    sentences.push("Nobody would be left in {series(emptied, "or")}.")
  }

  if not replaced.is_empty() {
    sentences.push("Every member would be replaced in {series(replaced, "and")}.")
  }

  sentences
}
