// What the author is told.
import printf
import ./by_hand { BadPair }
import ./named
import ./pairs { Both, Side }
import ./play { Refusal }
import ./readers { BadSave, Outcome }
import ./revision { Break, Revision }
import ./saves { Save, Step }
import ./story { Place, Story, start }
import ./twins { Recurrence }

pub fn text(revision: Revision, outcomes: [Outcome]) -> Text {
  lines = passage_lines(revision) + [""] + reader_lines(revision, outcomes)
  lines.map(line => "{line}\n").join("")
}

// Names and labels come from other people's files, so they mustn't be able to drive the terminal.
fn quoted(text: Str) -> Text { "\"{printf.replace_control_chars(text)}\"" }

fn name_of(story: Story, place: Place) -> Text { quoted(story.passages[place].name) }

// Lists every pairing that involved a judgment, so that the author can check it.
fn passage_lines(revision: Revision) -> List<Text> {
  (old_size, new_size) = (revision.drafts.old.passages.size, revision.drafts.new.passages.size)
  paired = revision.matching.pairs.forward.size
  var lines: List<Text> = [
    "Passages: {old_size} in the old draft, {new_size} in the new, {paired} paired",
  ]

  for place in 0..old_size {
    partner = revision.new_place(place) else continue
    lines.append(pair_lines(revision, place, partner))
  }

  for side in Side.all { lines.append(unpaired_lines(revision, side)) }
  lines
}

// There's no line for a passage that's as it was, unless the author named it.
fn pair_lines(revision: Revision, place: Place, partner: Place) -> List<Text> {
  earlier = revision.drafts.old.passages[place]
  later = revision.drafts.new.passages[partner]
  var changes = List<Text>()
  if revision.matching.named.forward.has(place) {
    changes.push("is paired with {quoted(later.name)} by hand")
  } else {
    if earlier.name != later.name { changes.push("is now {quoted(later.name)}") }
    if earlier.prose.key != later.prose.key {
      likeness = revision.matching.likenesses.get(place) else panic("a rewrite takes a search")
      changes.push("was rewritten ({likeness}% alike)")
    }
  }

  var lines = List<Text>()
  if not changes.is_empty() {
    lines.push("  {quoted(earlier.name)} {changes.join(" and ")}")
  }

  labels = revision.new_labels.get(place) else panic("every pair has its labels")
  for from, to in labels {
    if from == to { continue }
    lines.push("  in {quoted(later.name)}, the choice {quoted(from)} is now {quoted(to)}")
  }

  lines
}

fn unpaired_lines(revision: Revision, side: Side) -> List<Text> {
  var lines = List<Text>()
  for place, passage in revision.drafts.on(side).passages {
    if revision.matching.pairs.partner(side, place) is not none { continue }
    var line = "  {quoted(passage.name)} in the {side.name} draft is unpaired"
    if links_are_to_blame(revision.matching.recurrences.on(side)[place]) {
      line += ": its text recurs, and its links don't single it out"
    }

    lines.push(line)
  }

  lines
}

// To the search, any text that recurs makes a copy. But if the other draft lacks the text, there
// was no identical passage for links to single out, and it was simply cut or added.
fn links_are_to_blame(recurrence: Recurrence) -> Bool {
  recurrence.recurs() and recurrence.is_in_both_drafts()
}

fn reader_lines(revision: Revision, outcomes: [Outcome]) -> List<Text> {
  broken = outcomes.count(outcome => outcome.update.broken is not none)
  var lines: List<Text> = ["Paths: {outcomes.size - broken} whole, {broken} broken"]
  for outcome in outcomes { lines.append(outcome_lines(revision, outcome)) }
  lines
}

fn outcome_lines(revision: Revision, outcome: Outcome) -> List<Text> {
  save = outcome.update.save
  here = quoted(save.passage else panic("an updated save has a passage"))
  var lines = List<Text>()
  if outcome.update.broken is some(broken) {
    progress = "after {outcome.update.kept} of {outcome.route.steps.size.with_noun("choice")}"
    was_at = name_of(revision.drafts.old, outcome.route.end)
    lines.push("  {quoted(save.reader)} stops at {here}, {progress} (was at {was_at})")
    lines.push("    {explain(revision, broken)}")
  } else {
    lines.push("  {quoted(save.reader)} is at {here}")
  }

  unread = unpaired_names(revision, :new, outcome.update.crossed)
  cut = unpaired_names(revision, :old, outcome.route.steps[..outcome.update.kept])
  if not unread.is_empty() { lines.push("    unread: {unread.join(", ")}") }
  if not cut.is_empty() { lines.push("    cut: {cut.join(", ")}") }

  flags = Set.of(save.flags else panic("an updated save has flags"))
  lost = outcome.route.flags.difference(flags)
  gained = flags.difference(outcome.route.flags)
  if not lost.is_empty() { lines.push("    flags lost: {flag_list(lost)}") }
  if not gained.is_empty() { lines.push("    flags gained: {flag_list(gained)}") }
  lines
}

// The unpaired passages in which these steps are taken, each once, in the order first met.
fn unpaired_names(revision: Revision, side: Side, steps: [Step]) -> List<Text> {
  var places = Set<Place>()
  for step in steps {
    if revision.matching.pairs.partner(side, step.from) is none { places.add(step.from) }
  }

  places.map(place => name_of(revision.drafts.on(side), place))
}

fn flag_list(flags: Set<Text>) -> Text {
  flags.keys().sorted().map(flag => quoted(flag)).join(", ")
}

fn explain(revision: Revision, broken: Break) -> Text {
  drafts = revision.drafts
  :at_step(step, obstacle) =
    broken else return "the story no longer opens with the old draft's {name_of(drafts.old, start)}"

  choice = "the choice {quoted(step.label)}"
  target = name_of(drafts.old, step.to)
  match obstacle {
    :passage_gone => "{choice} led to {target}, which is unpaired"
    :choice_gone => "{choice}, which led to {target}, has no match in the new draft"
    :leads_elsewhere(place) =>
      "{choice} led to {target}, and now leads to another passage, {name_of(drafts.new, place)}"
    :closed(refusal) => "{choice} {describe_change(drafts.old, step, refusal)}"
  }
}

// The step was legal in the old draft. So if it had the same condition there, then it's an earlier
// choice that the author has to mend.
fn describe_change(old_draft: Story, step: Step, refusal: Refusal) -> Text {
  earlier = old_draft.passages[step.from].choice(step.label) else panic("a step is a choice")
  match refusal {
    :lacks_flag(flag) if earlier.needs.has(flag) =>
      "still {describe(refusal)}, which this path no longer sets"
    :has_flag(flag) if earlier.unless.has(flag) => "{describe(refusal)}, which this path now sets"
    else => "now {describe(refusal)}"
  }
}

fn describe(refusal: Refusal) -> Text {
  match refusal {
    :no_such_choice => "isn't offered"
    :lacks_flag(flag) => "needs the flag {quoted(flag)}"
    :has_flag(flag) => "is closed by the flag {quoted(flag)}"
  }
}

pub fn bad_save(old_draft: Story, recorded: [Save], bad: BadSave) -> Text {
  save = recorded[bad.index]
  reason = match bad.misfit {
    :illegal_choice(index, place, refusal) =>
      "choice {index + 1}, {quoted(save.path[index])}, {describe(refusal)} "
        + "at {name_of(old_draft, place)}"
    :ends_elsewhere(place) => "its path ends at {name_of(old_draft, place)}, not at its passage"
    :other_flags => "its flags aren't the ones that its path sets"
  }

  "save {bad.index + 1} ({quoted(save.reader)}) doesn't fit the old draft: {reason}"
}

pub fn bad_argument(drafts: Both<Story>, error: named.Error) -> Text {
  reason = match error.problem {
    :no_equals_sign => "expected two names with = between them, as in OLD=NEW"
    :unknown_name(side, name) => "the {side.name} draft has no passage named {quoted(name)}"
    :shares_passage(other) => "it shares a passage with {pair_option(drafts, other)}"
  }

  "--pair {quoted(error.argument)}: {reason}"
}

pub fn bad_pair(drafts: Both<Story>, bad: BadPair) -> Text {
  reason = match bad.conflict {
    :unchanged(pair) => "the old {name_of(drafts.old, pair.old)} is always paired with the new "
      + "{name_of(drafts.new, pair.new)}, since their text appears exactly once in each draft"
    :not_told_apart => "the text of one of the two recurs, and its links don't single it out"
    :only_renamed => "passages were only renamed or reordered, and this pair would break a path"
  }

  "{pair_option(drafts, bad.pair)}: {reason}"
}

fn pair_option(drafts: Both<Story>, pair: Both<Place>) -> Text {
  argument = "{drafts.old.passages[pair.old].name}={drafts.new.passages[pair.new].name}"
  "--pair {quoted(argument)}"
}
