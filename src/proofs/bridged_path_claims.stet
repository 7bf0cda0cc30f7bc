// The lemmas for bridged_path_claims.stet.
part of revision

proof fn route_is_extended(story: Story, route: [Step], way: [Step]) {
  require is_route_of(story, labels_of(route), route) and is_legal_way(story, labels_of(route), way)
  decreases way.size
  claim is_route_of(story, labels_of(route + way), route + way)
  claim if way.last() is some(last) { end_of(story, labels_of(route + way)) == last.to }

  last = way.last() else return
  earlier = way[..way.size - 1]
  whole = labels_of(route) + labels_of(way)
  prove whole[..whole.size - 1] == labels_of(route + earlier) and whole.last() == last.label
  route_is_extended(story, route, earlier)
}

proof fn leg_is_added(
  revision: Revision,
  recorded: [Step],
  way: [Step],
  stretch: [Step],
  leg: [Step],
) {
  require stands_for(revision, recorded, way) and is_leg(revision, stretch, leg)
  claim stands_for(revision, recorded + stretch, way + leg)

  prove stretch.size > 0 and leg.size > 0
}

proof fn opening_is_carried(revision: Revision, steps: [Step], span: Int, way: [Step]) {
  require is_connected(revision.drafts.old, steps) and 0 <= span <= steps.size
  require is_legal_way(revision.drafts.new, [], way)
  claim every size: Size {
    if (is_opening_bridge(revision.drafts, revision.matching.pairs, steps[..span], way)
          or (revision.new_place(start) == start and span == 0 and way.is_empty()))
        and is_taken_to(
          revision.drafts.new,
          revision.matching.pairs,
          span == steps.size,
          way,
          size,
        ) {
      is_carried(revision, steps, span, labels_of(way[..size]))
    }
  } by {
    route_is_extended(revision.drafts.new, [], way)
    prove stands_for(revision, steps[..span], way)
    prove is_carried_by(revision, steps, span, labels_of(way[..size]), Way { steps: way }.steps)
  }
}

proof fn leg_is_carried(
  revision: Revision,
  steps: [Step],
  kept: Int,
  path: [Text],
  span: Int,
  leg: [Step],
) {
  require is_connected(revision.drafts.old, steps) and 0 <= kept < steps.size
  require is_carried(revision, steps, kept, path) and 0 <= span <= steps.size - kept
  require is_leg(revision, steps[kept..][..span], leg)
    and is_legal_way(revision.drafts.new, path, leg)
  claim every size: Size {
    if is_taken_to(
      revision.drafts.new,
      revision.matching.pairs,
      kept + span == steps.size,
      leg,
      size,
    ) {
      is_carried(revision, steps, kept + span, path + labels_of(leg[..size]))
    }
  } by {
    prove every way: Way {
      if is_carried_by(revision, steps, kept, path, way.steps) {
        is_carried(revision, steps, kept + span, path + labels_of(leg[..size]))
      }
    } by {
      leg_extends_way(revision, steps, kept, path, way.steps, span, leg, size)
    }
  }
}

proof fn leg_extends_way(
  revision: Revision,
  steps: [Step],
  kept: Int,
  path: [Text],
  way: [Step],
  span: Int,
  leg: [Step],
  size: Int,
) {
  require is_connected(revision.drafts.old, steps) and 0 <= kept < steps.size
  require is_carried_by(revision, steps, kept, path, way) and 0 <= span <= steps.size - kept
  require end_of(revision.drafts.new, path) is some(here)
    and revision.new_place(steps[kept].from) == here
  require is_leg(revision, steps[kept..][..span], leg)
    and is_legal_way(revision.drafts.new, path, leg)
  require is_taken_to(
    revision.drafts.new,
    revision.matching.pairs,
    kept + span == steps.size,
    leg,
    size,
  )
  claim is_carried(revision, steps, kept + span, path + labels_of(leg[..size]))

  prove span > 0
    and leg.size > 0
    and revision.new_place(steps[kept + span - 1].to) == leg[leg.size - 1].to
  prove path == labels_of(way) and is_route_of(revision.drafts.new, path, way)

  route_is_extended(revision.drafts.new, way, leg)
  prove steps[..kept + span] == steps[..kept] + steps[kept..][..span]
  leg_is_added(revision, steps[..kept], way, steps[kept..][..span], leg)
  prove revision.matching.pairs.partner(:new, leg[0].from) is not none
  prove size > 0
  prove (way + leg)[..way.size + size] == way + leg[..size]
  prove path + labels_of(leg[..size]) == labels_of(way + leg[..size])
  prove is_taken_to(
    revision.drafts.new,
    revision.matching.pairs,
    kept + span == steps.size,
    way + leg,
    way.size + size,
  )
  prove is_carried_by(
    revision,
    steps,
    kept + span,
    path + labels_of(leg[..size]),
    Way { steps: way + leg }.steps,
  )
}

proof fn step_is_carried(revision: Revision, steps: [Step], kept: Int, path: [Text]) {
  require is_connected(revision.drafts.old, steps) and 0 <= kept < steps.size
  require is_carried(revision, steps, kept, path)
  claim if can_follow(revision, path, steps[kept])
      and revision.new_label(steps[kept]) is some(label) {
    is_carried(revision, steps, kept + 1, path + [label])
  }

  step = steps[kept]
  if not can_follow(revision, path, step) { return }
  from = revision.new_place(step.from) else return
  label = revision.new_label(step) else return
  to = revision.new_place(step.to) else return
  leg: List<Step> = [Step { from, label, to }]
  leg_is_carried(revision, steps, kept, path, 1, leg)
  prove is_taken_to(revision.drafts.new, revision.matching.pairs, kept + 1 == steps.size, leg, 1)
}

pub proof fn bridging_costs_nothing(revision: Revision, steps: [Step], update: Update) {
  require bridges_only_breaks(revision, steps, update)
  claim costs_nothing(revision, steps, update)

  path = update.save.path
  prove every unbridged: Update {
    if stops_at_last_valid(revision, steps, unbridged) {
      unbridged.save.path.is_prefix_of(path)
        and if unbridged.broken is none { path == unbridged.save.path and update.broken is none }
    }
  }
}

pub proof fn bridging_keeps_decisions(revision: Revision, steps: [Step], update: Update) {
  require stops_at_last_bridged(revision, steps, update)
  claim keeps_decisions(revision, steps, update)

  path = update.save.path
  if update.broken is some(:other_opening) {
    prove differs_by_forced(revision, steps[..update.kept], Way { steps: [] }.steps)
    return
  }

  prove every way: Way {
    if is_carried_by(revision, steps, update.kept, path, way.steps) {
      keeps_decisions(revision, steps, update)
    }
  } by {
    way_differs_by_forced(revision, steps[..update.kept], way.steps)
  }
}

proof fn way_differs_by_forced(revision: Revision, recorded: [Step], way: [Step]) {
  require stands_for(revision, recorded, way)
  decreases recorded.size
  claim differs_by_forced(revision, recorded, way)

  if is_opening_bridge(revision.drafts, revision.matching.pairs, recorded, way) {
    forced_are_struck_out(revision, recorded, way, 0, 0)
    return
  }

  prove every kept in 0..recorded.size {
    every taken in 0..way.size {
      if stands_for(revision, recorded[..kept], way[..taken])
          and is_leg(revision, recorded[kept..], way[taken..]) {
        differs_by_forced(revision, recorded, way)
      }
    }
  } by {
    way_differs_by_forced(revision, recorded[..kept], way[..taken])
    leg_differs_by_forced(revision, recorded, way, kept, taken)
  }
}

proof fn leg_differs_by_forced(
  revision: Revision,
  recorded: [Step],
  way: [Step],
  kept: Int,
  taken: Int,
) {
  require 0 <= kept < recorded.size and 0 <= taken < way.size
  require differs_by_forced(revision, recorded[..kept], way[..taken])
  require is_leg(revision, recorded[kept..], way[taken..])
  claim differs_by_forced(revision, recorded, way)

  (stretch, leg) = (recorded[kept..], way[taken..])
  if stretch is [step] and leg is [given] and is_counterpart(revision, step, given) {
    counterpart_is_same_choice(revision, step, given)
    return
  }

  prove every ours in 0..stretch.size {
    every theirs in 0..leg.size {
      if stretch[ours].label == leg[theirs].label
          and are_others_forced(revision.drafts.old, stretch, ours)
          and are_others_forced(revision.drafts.new, leg, theirs) {
        differs_by_forced(revision, recorded, way)
      }
    }
  } by {
    (old_at, new_at) = (kept + ours, taken + theirs)
    forced_are_struck_out(revision, recorded[..old_at], way[..new_at], kept, taken)
    prove differs_by_forced(revision, recorded[..old_at + 1], way[..new_at + 1])
  }
}

proof fn counterpart_is_same_choice(revision: Revision, step: Step, given: Step) {
  require is_counterpart(revision, step, given)
  claim is_same_choice(revision, step, given)

  earlier = revision.drafts.old.passages.get(step.from) else return
  later = revision.drafts.new.passages.get(given.from) else return
  labels = revision.new_labels.get(step.from) else return
  prove are_choices_paired(earlier, later, revision.matching.pairs, labels)
}

proof fn forced_are_struck_out(
  revision: Revision,
  recorded: [Step],
  way: [Step],
  kept: Int,
  taken: Int,
) {
  require 0 <= kept <= recorded.size and 0 <= taken <= way.size
  require differs_by_forced(revision, recorded[..kept], way[..taken])
  require every index in kept..recorded.size {
    is_only_choice(revision.drafts.old, recorded[index])
  }

  require every index in taken..way.size { is_only_choice(revision.drafts.new, way[index]) }
  decreases recorded.size + way.size
  claim differs_by_forced(revision, recorded, way)

  if kept < recorded.size {
    forced_are_struck_out(revision, recorded[..recorded.size - 1], way, kept, taken)
  } else if taken < way.size {
    forced_are_struck_out(revision, recorded, way[..way.size - 1], kept, taken)
  }
}
