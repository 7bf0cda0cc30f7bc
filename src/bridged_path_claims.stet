// What's claimed of a whole path that's replayed with bridges. None of this runs: bridges.stet
// finds each bridge, and revision.stet crosses it.
part of revision

// Whether `given`, in the new draft, is the counterpart of a recorded step.
spec fn is_counterpart(revision: Revision, step: Step, given: Step) -> Bool {
  revision.new_label(step) == given.label
    and revision.new_place(step.from) == given.from
    and revision.new_place(step.to) == given.to
}

// Whether `way` stands for a recorded stretch from one paired passage to the next.
spec fn is_leg(revision: Revision, stretch: [Step], way: [Step]) -> Bool {
  opaque

  (stretch is [step] and way is [given] and is_counterpart(revision, step, given))
    or is_bridge(revision.drafts, revision.matching.pairs, stretch, way)
}

// Whether `way` stands for all of the recorded steps: an opening, and then one leg after another.
spec fn stands_for(revision: Revision, recorded: [Step], way: [Step]) -> Bool {
  decreases recorded.size

  (revision.new_place(start) == start and recorded.is_empty() and way.is_empty())
    or is_opening_bridge(revision.drafts, revision.matching.pairs, recorded, way)
    or any kept in 0..recorded.size {
      any taken in 0..way.size {
        stands_for(revision, recorded[..kept], way[..taken])
          and is_leg(revision, recorded[kept..], way[taken..])
      }
    }
}

// Whether a reader takes just `size` steps of the way. That's all of it, unless their path ends
// there.
spec fn is_taken_to(story: Story, pairs: Pairs, is_last: Bool, way: [Step], size: Int) -> Bool {
  if is_last { stops_early_at(story, pairs, way, size) } else { size == way.size }
}

// Whether all of `way` is legal and stands for the first `kept` steps, and `path` takes it.
spec fn is_carried_by(
  revision: Revision,
  steps: [Step],
  kept: Int,
  path: [Text],
  way: [Step],
) -> Bool {
  opaque

  story = revision.drafts.new
  0 <= kept <= steps.size
    and is_route_of(story, labels_of(way), way)
    and stands_for(revision, steps[..kept], way)
    and is_taken_to(story, revision.matching.pairs, kept == steps.size, way, path.size)
    and path == labels_of(way[..path.size])
}

// Steps in the new draft, however many.
spec data Way { steps: List<Step> }

// Whether `path` gets the reader past the first `kept` steps, to where the next one would begin.
spec fn is_carried(revision: Revision, steps: [Step], kept: Int, path: [Text]) -> Bool {
  (any way: Way { is_carried_by(revision, steps, kept, path, way.steps) })
    and if steps.get(kept) is some(next) {
      end_of(revision.drafts.new, path) is some(here) and revision.new_place(next.from) == here
    }
}

// The spec's rule again, now that a bridged step is valid too.
pub spec fn stops_at_last_bridged(revision: Revision, steps: [Step], update: Update) -> Bool {
  (drafts, pairs, path) = (revision.drafts, revision.matching.pairs, update.save.path)
  if update.broken is some(:other_opening) {
    return path.is_empty() and update.kept == 0 and not can_bridge_opening(drafts, pairs, steps)
  }

  if not is_carried(revision, steps, update.kept, path) { return false }
  next = steps.get(update.kept) else return update.broken is none
  not can_follow(revision, path, next)
    and not can_bridge(drafts, pairs, path, steps[update.kept..])
    and update.broken is some(:at_step(step, _))
    and step == next
}

// Whether a replay without bridges would break at the end of `path`.
spec fn breaks_at(revision: Revision, steps: [Step], path: [Text]) -> Bool {
  if revision.new_place(start) != start { return path.is_empty() }
  retraces(revision, path, steps)
    and steps.get(path.size) is some(next)
    and not can_follow(revision, path, next)
}

spec fn reaches_break(revision: Revision, steps: [Step], path: [Text]) -> Bool {
  any size in 0..=path.size { breaks_at(revision, steps, path[..size]) }
}

// Up to where a path would break, it's replayed as if there were no bridges.
pub spec fn bridges_only_breaks(revision: Revision, steps: [Step], update: Update) -> Bool {
  stops_at_last_valid(revision, steps, update) or reaches_break(revision, steps, update.save.path)
}

// Bridges never cost a reader anything: the updated path begins with the one that the reader would
// have without bridges, and is the same if that one is whole.
pub spec fn costs_nothing(revision: Revision, steps: [Step], update: Update) -> Bool {
  opaque

  every unbridged: Update {
    if stops_at_last_valid(revision, steps, unbridged) {
      unbridged.save.path.is_prefix_of(update.save.path)
        and if unbridged.broken is none {
          update.save.path == unbridged.save.path and update.broken is none
        }
    }
  }
}

// Whether `given` has the label of the reader's choice, or is its match and not a replacement.
spec fn is_same_choice(revision: Revision, step: Step, given: Step) -> Bool {
  opaque

  given.label == step.label
    or (revision.new_label(step) == given.label
      and revision.drafts.old.passages.get(step.from)?.choice(step.label) is some(earlier)
      and revision.drafts.new.passages.get(given.from)?.choice(given.label) is some(later)
      and (has_same_words(earlier, later) or sets_same_flags(earlier, later)))
}

// Whether the two take the same choices in the same order, once some forced ones are struck out.
spec fn differs_by_forced(revision: Revision, recorded: [Step], way: [Step]) -> Bool {
  decreases recorded.size + way.size

  (recorded.is_empty() and way.is_empty())
    or (recorded.last() is some(dropped)
      and is_only_choice(revision.drafts.old, dropped)
      and differs_by_forced(revision, recorded[..recorded.size - 1], way))
    or (way.last() is some(added)
      and is_only_choice(revision.drafts.new, added)
      and differs_by_forced(revision, recorded, way[..way.size - 1]))
    or (recorded.last() is some(step)
      and way.last() is some(given)
      and is_same_choice(revision, step, given)
      and differs_by_forced(revision, recorded[..recorded.size - 1], way[..way.size - 1]))
}

// No decision is made for the reader, or taken from them. What they got
// past differs only by forced choices from the updated path, with any forced ones that lie ahead.
pub spec fn keeps_decisions(revision: Revision, steps: [Step], update: Update) -> Bool {
  opaque

  (story, path) = (revision.drafts.new, update.save.path)
  update.kept <= steps.size and any way: Way {
    is_route_of(story, labels_of(way.steps), way.steps)
      and path.is_prefix_of(labels_of(way.steps))
      and are_all_forced(story, way.steps[path.size..])
      and differs_by_forced(revision, steps[..update.kept], way.steps)
  }
}
