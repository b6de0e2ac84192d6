// Rules that span several calls, in the terms that a caller sees. This file is only here for its
// proofs, and the package's users can't import it.
import random
import ./core/rounding/draws { are_roundings }
import ./normals { Model, Samples }

pub type Statement =
  | value(Text, F64)
  | total(List<Text>, F64)
  | weighted_total(List<(Text, F64)>, F64)
  | reading(Text, List<(Text, F64)>, F64, F64)
  | withdrawal(Text)

pub type Outcome = accepted | contradiction | refused

// An observed value comes back bit for bit in every labeled draw, whatever is stated later.
pub fn observe_then_draw(
  edit model: Model,
  name: Text,
  value: F64,
  later: [Statement],
  edit rng: random.Rng,
  count: Size,
) -> List<Map<Text, F64>> {
  proved require model.observation(name) is none

  claim if succeeds {
    result.size == count and every draw in result { identical(draw.get(name), some(value)) }
  }

  model.observe(name, value)
  for statement in later {
    invariant identical(model.observation(name), some(value))

    tell(edit model, statement) catch _ {}
  }

  model.draw(edit rng, count).labeled()
}

// An accepted total stays in the evidence, whatever is stated later. Model's own claims say that
// the variables meet every total that's there.
pub fn state_then_continue(
  edit model: Model,
  terms: [(Text, F64)],
  total: F64,
  later: [Statement],
) {
  claim if succeeds { model.has_total(terms, total) }

  model.observe_weighted_total(terms, total)
  for statement in later {
    tell(edit model, statement) catch _ {}
  }
}

// A reading that's given and withdrawn leaves the model bit for bit as it was.
pub fn give_then_withdraw(
  edit model: Model,
  label: Text,
  terms: [(Text, F64)],
  value: F64,
  margin: F64,
) {
  proved require not model.has_reading(label)

  claim if succeeds { identical(model, old model) }

  model.give_weighted_reading(label, terms, value, margin)
  model.withdraw_reading(label)
}

// Two models that differ only in their readings agree on whether a statement is a contradiction. If
// both accept it, they still differ only in their readings.
pub fn tell_both(edit model: Model, edit other: Model, statement: Statement) -> (Outcome, Outcome) {
  proved require model.has_evidence_of(other)

  claim (result.0 is :contradiction) == (result.1 is :contradiction)
  claim if result.0 == result.1 { model.has_evidence_of(other) }

  (outcome_of(edit model, statement), outcome_of(edit other, statement))
}

// Rounded draws are the plain ones for the same seed, and leave the generator in the same state.
pub fn draw_both_ways(
  model: Model,
  rng: random.Rng,
  count: Size,
  decimals: Int,
) -> ProofOnly<Bool> {
  claim if succeeds { result }

  var plain_rng = copy rng, rounded_rng = copy rng
  plain = model.draw(edit plain_rng, count)
  rounded = model.draw_rounded(edit rounded_rng, count, decimals)
  proof_only(identical(rounded_rng, plain_rng) and are_roundings(rounded, plain, decimals))
}

// A determined variable has one rounded figure, whatever the seed and whatever the readings.
pub fn round_both(
  model: Model,
  other: Model,
  edit rng: random.Rng,
  edit other_rng: random.Rng,
  count: Size,
  decimals: Int,
) -> (Samples, Samples) {
  proved require model.has_evidence_of(other)

  claim if succeeds {
    every at, name in model.names {
      if model.determined().has(name) {
        every row in result.0.rows {
          every other_row in result.1.rows { identical(row[at], other_row[at]) }
        }
      }
    }
  }

  (
    model.draw_rounded(edit rng, count, decimals),
    other.draw_rounded(edit other_rng, count, decimals),
  )
}

fn outcome_of(edit model: Model, statement: Statement) -> Outcome {
  tell(edit model, statement) catch reason {
    return if reason is :contradiction(_) { :contradiction } else { :refused }
  }

  :accepted
}

fn tell(edit model: Model, statement: Statement) {
  claim model.names == (old model).names
  claim every name: Text {
    if (old model).observation(name) is some(value) {
      identical(model.observation(name), some(value))
    }
  }

  match statement {
    :value(name, value) => model.observe(name, value)
    :total(names, total) => model.observe_total(names, total)
    :weighted_total(terms, total) => model.observe_weighted_total(terms, total)
    :reading(label, terms, value, margin) =>
      model.give_weighted_reading(label, terms, value, margin)
    :withdrawal(label) => model.withdraw_reading(label)
  }
}
