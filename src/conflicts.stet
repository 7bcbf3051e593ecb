// Refuses decisions that don't suit the readings, or that clash with each other.
import ./decisions { Action, Decision, Ids }
import ./readings { Reading }

spec fn has_unique_ids(all: [Reading]) -> Bool {
  every at, reading in all {
    every earlier in 0..at { all[earlier].id != reading.id }
  }
}

spec fn is_possible(action: Action, all: [Reading]) -> Bool {
  match action {
    :bill_or_waive(_, ids, _) | :reject(ids) => any entry in all {
      entry.id == ids.entry and entry.direction == :entry and any exit in all {
        exit.id == ids.exit and exit.direction == :exit and entry.time < exit.time
      }
    }
    :correct(id, _) | :discard(id) => any reading in all { reading.id == id }
  }
}

// What only one row may decide: where a reading goes, what its plate was, or whether two are a
// stay.
type Question = place(Text) | plate(Text) | pair(Ids)

fn questions_answered(action: Action) -> List<Question> {
  claim every question: Question { result.has(question) == answers(action, question) }

  match action {
    :bill_or_waive(_, ids, _) => [:pair(ids), :place(ids.entry), :place(ids.exit)]
    :reject(ids) => [:pair(ids)]
    :correct(id, _) => [:plate(id)]
    :discard(id) => [:place(id)]
  }
}

spec fn takes(action: Action, id: Str) -> Bool {
  (action is :bill_or_waive(_, ids, _) and (ids.entry == id or ids.exit == id))
    or (action is :discard(discarded) and discarded == id)
}

spec fn clash(a: Action, b: Action) -> Bool {
  match a {
    :bill_or_waive(_, ids, _) => takes(b, ids.entry) or takes(b, ids.exit) or b == :reject(ids)
    :reject(ids) => b == a or (b is :bill_or_waive(_, other, _) and other == ids)
    :correct(id, _) => b is :correct(other, _) and other == id
    :discard(id) => takes(b, id)
  }
}

pub spec fn are_sound(decisions: [Decision], all: [Reading]) -> Bool {
  every at, decision in decisions {
    is_possible(decision.action, all)
      and every earlier in 0..at { not clash(decision.action, decisions[earlier].action) }
  }
}

// Fails at the first row that can't be carried out along with those before it.
pub fn check(decisions: [Decision], all: [Reading]) {
  claim if succeeds { are_sound(decisions, all) }
  claim if has_unique_ids(all) and are_sound(decisions, all) { succeeds }

  places = readings.places_of(decisions.flat_map(decision => decision.action.ids()), all)
  var answered_at = Map<Question, Size>()
  for at, decision in decisions {
    invariant are_sound(decisions[..at], all)
    invariant every question, earlier in answered_at {
      earlier < at and answers(decisions[earlier].action, question)
    }

    invariant every earlier in 0..at {
      every question: Question {
        if answers(decisions[earlier].action, question) { answered_at.has(question) }
      }
    }

    prove every earlier in 0..at {
      clash(decision.action, decisions[earlier].action)
        == share_a_question(decision.action, decisions[earlier].action)
    } by {
      clashes_are_shared_questions(decision.action, decisions[earlier].action)
    }

    check_ids(decision, all, places)
    questions = questions_answered(decision.action)
    for question in questions {
      if answered_at.get(question) is some(earlier) {
        fail decision.refusal("{already_answered(question)} on {decisions[earlier].location()}")
      }
    }

    prove every earlier in 0..at { not clash(decision.action, decisions[earlier].action) }
    for question in questions { answered_at[question] = at }
  }
}

spec fn answers(action: Action, question: Question) -> Bool {
  match question {
    :place(id) => takes(action, id)
    :plate(id) => action is :correct(corrected, _) and corrected == id
    :pair(ids) => action == :reject(ids) or (action is :bill_or_waive(_, other, _) and other == ids)
  }
}

spec fn share_a_question(a: Action, b: Action) -> Bool {
  any question: Question { answers(a, question) and answers(b, question) }
}

proof fn clashes_are_shared_questions(a: Action, b: Action) {
  claim clash(a, b) == share_a_question(a, b)

  match a {
    :bill_or_waive(_, ids, _) => {
      prove answers(a, :pair(ids))
        and answers(a, :place(ids.entry))
        and answers(a, :place(ids.exit))
    }
    :reject(ids) => { prove answers(a, :pair(ids)) }
    :correct(id, _) => { prove answers(a, :plate(id)) }
    :discard(id) => { prove answers(a, :place(id)) }
  }
}

fn check_ids(decision: Decision, all: [Reading], places: Map<Text, Size>) {
  proved require every id, at in places { at < all.size and all[at].id == id }
  proved require every reading in all {
    if decision.action.ids().has(reading.id) { places.has(reading.id) }
  }

  claim if succeeds { is_possible(decision.action, all) }
  claim if has_unique_ids(all) and is_possible(decision.action, all) { succeeds }

  match decision.action {
    :bill_or_waive(_, ids, _) | :reject(ids) => {
      entry = all[place_of(ids.entry, decision, places)]
      exit = all[place_of(ids.exit, decision, places)]
      if entry.direction != :entry { fail decision.refusal("{ids.entry} isn't an entry") }
      if exit.direction != :exit or exit.time <= entry.time {
        fail decision.refusal("{ids.exit} isn't an exit that's later than {ids.entry}")
      }
    }
    :correct(id, _) | :discard(id) => _ = place_of(id, decision, places)
  }
}

fn place_of(id: Str, decision: Decision, places: Map<Text, Size>) -> Size {
  places.get(id) else fail decision.refusal("no reading has the id {id}")
}

fn already_answered(question: Question) -> Text {
  match question {
    :place(id) => "{id} was already billed, waived or discarded"
    :plate(id) => "{id} was already corrected"
    :pair(_) => "this pair was already decided"
  }
}
