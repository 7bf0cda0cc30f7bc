import ./helpers { drafts_of }
import ./revision { Revision, Update }
import ./saves { Save }

// Replays a path with bridges, once it has checked that only identical texts were paired.
fn bridged(old_source: Str, new_source: Str, path: List<Text>) -> Update {
  revision = Revision(drafts_of(old_source, new_source))
  for place, passage in revision.drafts.old.passages {
    expect revision.new_place(place)
      == revision.drafts.new.passages.find_where(other => other.prose.key == passage.prose.key)
  }

  steps = Save { reader: "ann", path }.route(revision.drafts.old).steps
  revision.replay("ann", steps, may_bridge: true)
}

// The updated path, if it's whole.
fn Update.whole_path(self) -> List<Text>? {
  if @broken is none { @save.path } else { none }
}

fn Update.stops_at_once(self) -> Bool {
  @broken is not none and @kept == 0 and @save.path.is_empty() and @crossed.is_empty()
}

const ending = ":: B / Hall. / [[Up -> C]] / :: C / Roof."
const direct = ":: A / Gate. / [[Go -> B]] / {ending}"

test "the reader's choice may come anywhere on a bridge that adds, and needn't be forced" {
  (first, second, third) = each(("Go", "On", "On"), ("On", "Go", "On"), ("On", "On", "Go"))
  later = """
    :: A / Gate. / [[{first} -> X]]
    :: X / Mist. / [[{second} -> Y]]
    :: Y / Bog. / [[{third} -> B]]
    {ending}
    """.replace("[[Go", "[[Stay -> A]] / [[Go")
  expect bridged(direct, later, ["Go", "Up"]).whole_path() == [first, second, third, "Up"]
}

test "a bridge that adds needs the reader's exact label, and takes only one decision from it" {
  start_of_later = each(
    "[[On -> X]] / :: X / Mist. / [[go -> B]]",
    "[[Go -> X]] / [[Stay -> A]] / :: X / Mist. / [[Go -> B]] / [[Stay -> X]]",
  )

  expect bridged(direct, ":: A / Gate. / {start_of_later} / {ending}", ["Go"]).stops_at_once()
}

test "a bridge that adds doesn't go through a paired passage" {
  later = """
    :: A / Gate. / [[Go -> X]]
    :: X / Mist. / [[On -> C]]
    {ending} / [[Down -> B]]
    """

  expect bridged(direct, later, ["Go"]).stops_at_once()
}

test "a flag that's set on a bridge can open or close the rest of it" {
  later = ":: A / Gate. / [[Go -> X]] sets wet / :: X / Mist. / [[On -> B]] needs wet / {ending}"
  expect bridged(direct, later, ["Go", "Up"]).save.flags == ["wet"]
  expect bridged(direct, later.replace("needs", "unless"), ["Go", "Up"]).stops_at_once()
}

test "a path that ends with a bridge is left where the rest of the bridge is forced" {
  (fork_at, left_at) = each(("Gate.", "X"), ("Mist.", "Y"), ("Bog.", "B"))
  later =
    ":: A / Gate. / [[Go -> X]] / :: X / Mist. / [[Go -> Y]] / :: Y / Bog. / [[Go -> B]]".replace(
      fork_at,
      "{fork_at} / [[Stay -> A]]",
    )
  update = bridged(direct, "{later} / {ending}", ["Go"])
  expect update.save.passage == left_at and update.broken is none
}

const prologue = ":: P / Once. / [[Next -> Q]] / :: Q / Twice. / [[Begin -> A]]"

test "a new opening's forced choices are taken, unless the path is empty" {
  later = "{prologue} / {direct}"
  expect bridged(direct, later, ["Go"]).whole_path() == ["Next", "Begin", "Go"]
  expect bridged(direct, later, []).whole_path()?.is_empty() == true
}

test "a new opening isn't bridged past a fork, a closed choice, a circle or a paired passage" {
  (from, to) = each(
    ("Twice.", "Twice. / [[Skip -> A]]"),
    ("-> A]]", "-> A]] needs key"),
    ("-> A", "-> P"),
    ("-> A", "-> B"),
  )

  later = "{prologue.replace(from, to)} / {direct}"
  expect bridged(direct, later, ["Go"]).stops_at_once()
  expect bridged(direct, later, []).stops_at_once()
}

test "a paired passage that's moved to the front isn't bridged" {
  (gate, hall) = (":: A / Gate. / [[Go -> B]]", ":: B / Hall. / [[Back -> A]]")
  expect bridged("{gate} / {hall}", "{hall} / {gate}", ["Go"]).stops_at_once()
}

test "a path that breaks just after a bridge stops at its far end" {
  update = bridged(direct, "{prologue} / {direct.replace("B]]", "B]] needs key")}", ["Go"])
  expect update.save.path == ["Next", "Begin"] and update.kept == 0 and update.broken is not none
}

const ferry = """
  :: A / Gate. / [[Cross -> X]]
  :: X / Ferry. / [[Land -> Y]]
  :: Y / Toll. / [[Pay -> B]]
  {ending}
  """

fn by_ferry(old_source: Str, choices: Str) -> Update {
  bridged(old_source, ":: A / Gate. / {choices} / {ending}", ["Cross", "Land", "Pay", "Up"])
}

test "a bridge that cuts takes the open choice whose label the reader took first" {
  expect by_ferry(ferry, "[[Pay -> B]] / [[Land -> B]]").whole_path() == ["Land", "Up"]
  expect by_ferry(ferry, "[[Pay -> B]] / [[Land -> B]] needs key").whole_path() == ["Pay", "Up"]
  expect by_ferry(ferry, "[[Pay -> B]] / [[Land -> C]]").whole_path() == ["Pay", "Up"]
  expect by_ferry(ferry, "[[pay -> B]] / [[Land! -> B]]").stops_at_once()
}

test "a bridge that cuts keeps the reader's one decision, and can't keep two" {
  choices = "[[Cross -> B]] / [[Land -> B]] / [[Pay -> B]]"
  one = ferry.replace("Toll.", "Toll. / [[Refuse -> A]] needs nerve")
  expect by_ferry(one, choices).whole_path() == ["Pay", "Up"]
  expect by_ferry(one, "[[Cross -> B]]").stops_at_once()
  expect by_ferry(one.replace("Ferry.", "Ferry. / [[Swim -> Y]]"), choices).stops_at_once()
}

test "no bridge both adds and cuts" {
  expect by_ferry(ferry, "[[Wait -> Z]] / :: Z / Fog. / [[Pay -> B]]").stops_at_once()

  // This is as close to Q, by its choice, as to P, by opening the story, so it's left unpaired.
  other_prologue = ":: Z / Fog. / [[Begin -> A]]"
  path: List<Text> = ["Next", "Begin", "Go"]
  expect bridged("{prologue} / {direct}", "{other_prologue} / {direct}", path).stops_at_once()
}

test "a cut opening's choices are dropped, if they were forced and the reader got past them" {
  earlier = "{prologue} / {direct}"
  expect bridged(earlier, direct, ["Next", "Begin", "Go"]).whole_path() == ["Go"]
  expect bridged(earlier, direct, ["Next", "Begin"]).whole_path()?.is_empty() == true
  expect bridged(earlier, direct, ["Next"]).stops_at_once()
  expect bridged(earlier, direct, []).stops_at_once()

  forked = earlier.replace("Twice.", "Twice. / [[Skip -> A]]")
  expect bridged(forked, direct, ["Next", "Begin", "Go"]).stops_at_once()
}
