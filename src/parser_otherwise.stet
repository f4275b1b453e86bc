// Reads a sentence that says what happens if the one before it doesn't.

part of parser

// Without its comma, this could begin a condition in a game that has the relation "don't have".
const if_you_dont: [Str] = ["if you don't ,", "if you do not ,"]

const lead_in_of_otherwise =
  "can't follow \"otherwise\" or \"if you don't\", which takes only effects "
    + "or a choice, so give the condition, trigger, cost or \"you may\" a sentence of its own"

fn Parser.sees_otherwise(self) -> Bool {
  @sees_keyword("otherwise", after: 0) or @input.sees_any(if_you_dont)
}

// Reads the sentence that answers this clause.
fn Parser.otherwise(edit self, answered: Clause) -> Outcome {
  // It's never left open what failed, and no earlier answer is replaced.
  claim if succeeds {
    answered.otherwise is none
      and answered.conditions.is_empty() == (answered.is_optional or not answered.costs.is_empty())
  }

  // What either branch chooses is out of reach afterward, unless a condition asks about it.
  claim if succeeds { @has_ended(result.effects) }
  claim if succeeds {
    every action in answered.costs + answered.effects {
      every id in action.chosen_ids() {
        @context.out_of_reach.has(id) or asks_about(answered.conditions, id)
      }
    }
  }

  start = @input.position
  says_dont = @input.eat_any(if_you_dont)
  if not says_dont { _ = @input.eat_any(["otherwise ,", "otherwise"]) }
  if why_unanswerable(answered, says_dont) is some(complaint) {
    fail @input.reject(start, complaint)
  }

  @context.end_answered(answered)
  @input.refuse_any(lead_in_words, lead_in_of_otherwise)
  body = @input.position
  var clauses = List<Clause>()
  _ = @sentence(edit clauses)
  if clauses.any(clause => clause.has_lead_in()) { fail @input.reject(body, lead_in_of_otherwise) }
  @input.refuse_any(trigger_words, lead_in_of_otherwise)

  [only] = clauses else panic("only a lead-in starts a second clause")
  @context.end_branch(only.effects)
  Outcome { effects: only.effects, choice: only.choice }
}

// Says why a sentence can't answer this clause, which has to have just one way not to happen.
fn why_unanswerable(answered: Clause, says_dont: Bool) -> Text? {
  has_conditions = not answered.conditions.is_empty()
  can_be_declined = answered.is_optional or not answered.costs.is_empty()
  if answered.otherwise is not none {
    "follows another \"otherwise\", so write out when it happens, with \"if\""
  } else if has_conditions and can_be_declined {
    "could mean that the condition failed, or that the player declined, so write out when it happens, with \"if\""
  } else if has_conditions and says_dont {
    "only answers \"you may\" or a cost, so write \"Otherwise,\" after a condition"
  } else if has_conditions or can_be_declined {
    none
  } else {
    "follows a sentence that always happens, so give that one a condition, \"you may\" or a cost"
  }
}
