// Updates every reader's save, or none.
import ./revision {
  Revision, Update, bridging_costs_nothing, bridging_keeps_decisions, costs_nothing,
  has_no_replaced_choice, has_true_reason, keeps_decisions, no_choice_is_replaced, reads_the_same,
  stops_at_last_bridged, stops_at_last_valid, unchanged_path_is_kept,
}
import ./saves { Misfit, Route, Save, fits, is_reachable, is_route_of }

// What became of one save: its path in the old draft, and in the new.
pub data Outcome { route: Route, update: Update }

pub data BadSave { index: Size, misfit: Misfit }

// All the saves that don't fit the old draft, so that they can be mended in one go.
pub data BadSaves { list: List<BadSave> }

spec fn is_outcome_of(
  revision: Revision,
  recorded: Save,
  may_bridge: Bool,
  outcome: Outcome,
) -> Bool {
  opaque

  outcome.update.save.reader == recorded.reader
    and is_reachable(revision.drafts.new, outcome.update.save)
    and is_route_of(revision.drafts.old, recorded.path, outcome.route.steps)
    and has_true_reason(revision, outcome.update)
    and if may_bridge {
      stops_at_last_bridged(revision, outcome.route.steps, outcome.update)
        and costs_nothing(revision, outcome.route.steps, outcome.update)
        and keeps_decisions(revision, outcome.route.steps, outcome.update)
    } else {
      stops_at_last_valid(revision, outcome.route.steps, outcome.update)
        and has_no_replaced_choice(revision.drafts, recorded.path, outcome.update.save.path)
    }
    and if reads_the_same(revision.drafts, recorded.path) {
      outcome.update.save.path == recorded.path and outcome.update.broken is none
    }
}

// Nobody's save is lost, or given to someone else.
pub spec fn are_outcomes_of(
  revision: Revision,
  recorded: [Save],
  may_bridge: Bool,
  outcomes: [Outcome],
) -> Bool {
  outcomes.size == recorded.size and every index, outcome in outcomes {
    is_outcome_of(revision, recorded[index], may_bridge, outcome)
  }
}

pub fn update_all(revision: Revision, recorded: [Save], may_bridge: Bool = false) -> List<Outcome> {
  claim succeeds == every save in recorded { fits(revision.drafts.old, save) }
  claim if succeeds { are_outcomes_of(revision, recorded, may_bridge, result) }

  var outcomes = List<Outcome>(), bad = List<BadSave>()
  for index, save in recorded {
    invariant bad.is_empty() == every done in 0..index { fits(revision.drafts.old, recorded[done]) }
    invariant if bad.is_empty() {
      outcomes.size == index and every done, outcome in outcomes {
        is_outcome_of(revision, recorded[done], may_bridge, outcome)
      }
    }

    route = save.route(revision.drafts.old) catch misfit {
      bad.push(BadSave { index, misfit })
      continue
    }

    update = revision.replay(save.reader, route.steps, may_bridge)
    proof unchanged_path_is_kept(revision, save.path, route.steps, update)
    if may_bridge {
      proof bridging_costs_nothing(revision, route.steps, update)
      proof bridging_keeps_decisions(revision, route.steps, update)
    } else {
      proof no_choice_is_replaced(revision, save.path, route.steps, update)
    }

    prove is_outcome_of(revision, save, may_bridge, Outcome { update, route })
    outcomes.push(Outcome { update, route })
  }

  if not bad.is_empty() { fail BadSaves { list: bad } }
  outcomes
}
