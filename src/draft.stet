// Reads a draft, which looks like this:
//
//     :: Gate
//     The gate stands open.
//     [[Take the lamp -> Hall]] needs key; unless hurt; sets lamp, warm
import unicode
import ./story { Choice, Passage, Place, Prose, Story }

pub table Problem | message: Str {
  no_passages     | "there are no passages"
  outside_passage | "expected a passage's heading, as in `:: Gate`"
  no_name         | "a passage needs a name"
  repeated_name   | "an earlier passage has the same name"
  bad_choice      | "expected a choice on a line of its own, as in `[[Go in -> Hall]]`"
  repeated_label  | "an earlier choice in this passage has the same label"
  unknown_target  | "this choice leads to a passage that doesn't exist"
  bad_flags       | "expected flags after the choice, as in `needs key; unless hurt; sets a, b`"
}

pub data Error { line_number: Int, problem: Problem }

pub fn parse(source: Str) -> Story {
  composed = unicode.nfc(source)  // Editors differ in how they encode an accent.
  with_lf_ends = composed.replace("\r\n", "\n").replace("\r", "\n")
  lines = with_lf_ends.lines().map(line => unicode.trim(without_byte_order_marks(line)))
  places = find_places(lines)
  var sections = List<Section>()
  for index, line in lines {
    add_line(edit sections, line, places) catch problem {
      fail Error { line_number: index + 1, problem }
    }
  }

  if sections.is_empty() { fail Error { line_number: 1, problem: :no_passages } }
  var passages = List<Passage>()
  for section in take sections { passages.push(section.into_passage()) }
  Story { passages }
}

// A heading, and what has been read below it so far.
data Section { name: Text, written: Text = "", choices: List<Choice> = [] }

fn Section.into_passage(take self) -> Passage {
  Passage { name: @name, prose: Prose(@written), choices: @choices }
}

// A draft may be joined from files that each begin with a mark, and an empty one is only its mark.
fn without_byte_order_marks(line: Str) -> Str {
  (_, rest) = unicode.split_prefix_where(line, c => c == '\u{feff}')
  rest
}

fn heading_name(line: Str) -> Str? { unicode.trim(try line.strip_prefix("::")) }

// The name that a heading would give, with this after its `::`.
pub fn read_name(text: Str) -> Text { unicode.trim(unicode.nfc(text)) }

// Choices can lead forward, so the names are collected first.
fn find_places(lines: [Str]) -> Map<Text, Place> {
  var places = Map<Text, Place>()
  for place, name in lines.filter_map(line => heading_name(line)) {
    if not places.has(name) { places[name] = place }
  }

  places
}

fn add_line(edit sections: List<Section>, line: Str, places: Map<Text, Place>) {
  if line.is_empty() { return }
  if heading_name(line) is some(name) {
    if name.is_empty() { fail Problem.no_name }
    if places.get(name) != sections.size { fail Problem.repeated_name }
    sections.push(Section { name })
    return
  }

  edit section = sections.last() else fail Problem.outside_passage
  if line.contains("[[") {
    choice = parse_choice(line, places)
    if section.choices.any(other => other.label == choice.label) { fail Problem.repeated_label }
    section.choices.push(choice)
  } else {
    section.written.add("{line}\n")
  }
}

fn parse_choice(line: Str, places: Map<Text, Place>) -> Choice {
  opened = line.strip_prefix("[[") else fail Problem.bad_choice
  (link, some(clauses)) = opened.cut_text("]]") else fail Problem.bad_choice
  if opened.contains("[[") { fail Problem.bad_choice }

  (label_part, target_part) = link.cut_text("->")
  label = unicode.trim(label_part)
  if label.is_empty() { fail Problem.bad_choice }
  target = places.get(unicode.trim(target_part else label)) else fail Problem.unknown_target

  var choice = Choice { label, target }
  for clause in clauses.split(';') { add_clause(edit choice, unicode.trim(clause)) }
  choice
}

fn add_clause(edit choice: Choice, clause: Str) {
  keyword = unicode.words(clause).first() else return
  flags = clause.trim_prefix(keyword).split(',').map(flag => parse_flag(flag))
  match keyword {
    "needs" => choice.needs.append(flags)
    "unless" => choice.unless.append(flags)
    "sets" => choice.sets.append(flags)
    else => fail Problem.bad_flags
  }
}

// A flag is one word, so that a forgotten comma or semicolon is noticed.
fn parse_flag(text: Str) -> Text {
  [flag] = unicode.words(text) else fail Problem.bad_flags
  flag
}
