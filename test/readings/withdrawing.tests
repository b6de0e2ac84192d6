// Withdrawing and replacing readings.
import normals { Model }
import random
import ../support/expectations { expect_rounded, expect_surprises }
import ../support/models { correlated_pair, from_loadings, with_flash }

fn expect_same_answers(model: Model, other: Model) {
  var rng = random.new(1), other_rng = random.new(1)
  expect model.estimates() == other.estimates()
  expect model.covariance("a", "b") == other.covariance("a", "b")
  expect model.estimate_total(["a", "b"]) == other.estimate_total(["a", "b"])
  expect model.determined() == other.determined()
  expect model.report() == other.report()
  expect model.draw(edit rng, 3) == other.draw(edit other_rng, 3)
}

test "readings can be given again, revised and withdrawn" {
  var model = with_flash()
  model.give_reading("survey", "a", 110.0, 3.0)
  model.give_reading("flash", "a", 110.0, 3.0)
  expect_rounded(model, "a", 107.8049, 1.8741)
  expect_surprises(model, [0.9370, 0.9370])
  expect model.report().map(line => line.label) == ["survey", "flash"]

  model.withdraw_reading("survey")
  expect_same_answers(model, with_flash())

  model.give_reading("flash", "a", 95.0, 3.0)
  expect_rounded(model, "a", 96.8, 2.4)
  expect_rounded(model, "b", 47.6, 4.3863)
  expect_surprises(model, [-1.0])

  model.withdraw_reading("flash")
  expect_same_answers(model, correlated_pair())
  expect model.withdraw_reading("flash") fails :unknown_label("flash")
}

test "a variable's name doesn't withdraw its observation" {
  var model = correlated_pair()
  model.observe("a", 101.0)
  expect model.withdraw_reading("a") fails :unknown_label("a")
  model.give_reading("a", "b", 1.0, 1.0)
  model.withdraw_reading("a")
  expect model.mean("a") == 101.0
}

type Name = a | b | c | d
type Small = Int where -2 <= it <= 2
type Decades = Int where -6 <= it <= 6
data Given { label: Name, weights: [Small; 4], value: Int, margin_decades: Decades }
type Step = give(Given) | withdraw(Name) | observe(Name, Small) | total([Small; 4], Small)

fn terms_of(weights: [Small; 4]) -> List<(Text, F64)> {
  List.filled_by(4, i => (copy Name.all[i].name, F64(weights[i])))
}

fn give(edit model: Model, given: Given) {
  margin = F64.from_decimal(1, given.margin_decades)
  model.give_weighted_reading(given.label.name, terms_of(given.weights), F64(given.value), margin)
}

// Returns whether it was accepted, and fails on anything but a contradiction.
fn state_exactly(edit model: Model, step: Step) -> Bool {
  {
    if step is :observe(name, value) { model.observe(name.name, F64(value)) }
    if step is :total(weights, value) {
      model.observe_weighted_total(terms_of(weights), F64(value))
    }
  } catch :contradiction(_) {
    return false
  }

  true
}

// c is a + b. One model hears only the exact evidence, and is then given the readings in force.
test "after any steps, the answers are those of the exact evidence and the readings in force" (
  steps: List<Step>,
) {
  var model = from_loadings(
    [1.0, 2.0, 3.0, 4.0],
    [[0.3, 0.0, 0.0], [0.1, 0.7, 0.0], [0.4, 0.7, 0.0], [0.5, -0.2, 0.9]],
  )

  var exact_only = copy model, in_force = List<Given>()
  for step in steps {
    match step {
      :give(given) => {
        give(edit model, given)
        in_force.retain(each => each.label != given.label)
        in_force.push(given)
      }
      :withdraw(label) => if in_force.find_where(each => each.label == label) is some(at) {
        model.withdraw_reading(label.name)
        in_force.remove(at)
      } else {
        expect model.withdraw_reading(label.name) fails :unknown_label(_)
      }
      else => expect state_exactly(edit model, step) == state_exactly(edit exact_only, step)
    }

    var fresh = copy exact_only
    for given in in_force { give(edit fresh, given) }
    expect_same_answers(model, fresh)
    expect model.determined() == exact_only.determined()
  }
}
