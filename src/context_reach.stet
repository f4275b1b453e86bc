// Keeps track of which targets are out of reach, as the branch that chose them may never be taken.

part of context

// Notes the end of a branch that has these actions. It may never be taken, so what they choose is
// out of reach from here on. But a target that one of its conditions asks about is chosen either
// way.
pub fn Context.end_branch(edit self, actions: [Action], conditions: [record.Condition] = []) {
  claim every id: Int {
    @out_of_reach.has(id)
      == ((old @out_of_reach).has(id) or (chooses(actions, id) and not asks_about(conditions, id)))
  }

  for at, action in actions {
    invariant every id: Int {
      @out_of_reach.has(id)
        == ((old @out_of_reach).has(id)
          or (chooses(actions[..at], id) and not asks_about(conditions, id)))
    }

    @out_of_reach.extend(action.chosen_ids().filter(id => not asks_about(conditions, id)))
  }
}

pub spec fn chooses(actions: [Action], id: Int) -> Bool {
  any action in actions { action.chosen_ids().has(id) }
}

pub fn asks_about(conditions: [record.Condition], id: Int) -> Bool {
  conditions.any(
    condition => condition is :state(state) and state.subject is :earlier(asked) and asked.id == id
  )
}

// Notes that an "otherwise" answers this clause, which makes its costs and effects a branch.
pub fn Context.end_answered(edit self, clause: record.Clause) {
  @end_branch(clause.costs + clause.effects, clause.conditions)

  // Where "unless that ally is wounded" has failed, it can be called "the wounded ally".
  if clause.conditions is [:state(state)]
      and state.is_negated
      and @find(state.subject)?.number != :plural {
    @add_adjective(state.subject, state.adjective)
  }
}

pub fn Context.can_reach(self, target: Target) -> Bool {
  not (target is :earlier(reference) and @out_of_reach.has(reference.id))
}
