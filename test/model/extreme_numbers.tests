// Whatever numbers a caller passes, the package refuses them or gives finite answers.
import normals { Model }
import random
import ../support/models { names, state }
import ../support/world { Statement, World }

// Generated floats are seldom near the ends of their range, so half of these are powers of ten.
type Number = float(F64) | power_of_ten(Exponent)
type Exponent = Int where -323 <= it <= 308

fn Number.value(self) -> F64 {
  match self {
    :float(value) => value
    :power_of_ten(exponent) => F64.from_decimal(1, exponent)
  }
}

type Name = a | b | c
type Step = observe(Name, Number) | total([Number; 3], Number)
type Change = exact(Step) | reading(Name, [Number; 3], Number, Number) | withdraw(Name)
type Correlation = Int where -2 <= it <= 2  // In halves.

// The covariance of three variables, each with this correlation to the next.
fn chain(variances: [F64], correlation: Correlation) -> List<List<F64>> {
  spreads = variances.map(variance => variance.sqrt())
  List.filled_by(3, i => {
    List.filled_by(3, j => spreads[i] * spreads[j] * (F64(correlation) / 2.0).powi((i - j).abs()))
  })
}

fn take_step(edit model: Model, step: Step) {
  match step {
    :observe(variable, number) => model.observe(variable.name, number.value())
    :total(weights, total) => {
      terms = List.filled_by(3, i => (copy model.names[i], weights[i].value()))
      model.observe_weighted_total(terms, total.value())
    }
  }
}

fn make_change(edit model: Model, change: Change) {
  match change {
    :exact(step) => take_step(edit model, step)
    :reading(label, weights, value, margin) => {
      terms = List.filled_by(3, i => (copy model.names[i], weights[i].value()))
      model.give_weighted_reading(label.name, terms, value.value(), margin.value())
    }
    :withdraw(label) => model.withdraw_reading(label.name)
  }
}

fn expect_finite(model: Model) {
  var rng = random.new(1)
  expect model.estimates().all(each => each.mean.is_finite() and each.spread.is_finite())
  expect model.draw(edit rng, 2).rows.all(row => row.all(value => value.is_finite()))
  expect model.report()
    .all(line => [line.mean, line.spread, line.surprise].all(each => each.is_finite()))
}

test "any symmetric matrix is refused, or keeps its variances" (entries: [Number; 6]) {
  [a, b, c, x, y, z] = entries.map(entry => entry.value().abs()) else panic("there are six")
  model = Model.new(names(3), [0.0; 3], [[a, x, y], [x, b, z], [y, z, c]]) catch reason {
    if reason is :impossible(combination) {
      expect combination.variance < 0.0
      expect combination.terms.all(((_, weight)) => weight.abs() <= 1.0)
    } else {
      expect reason is :not_finite | :beyond_precision
    }

    return
  }

  expect_finite(model)
  for i, variance in [a, b, c] {
    expect model.estimates()[i].spread.is_near(variance.sqrt(), 1e-12 * variance.sqrt())
  }
}

test "any evidence is refused with no effect, or leaves finite answers" (
  variances: [Number; 3],
  means: [Number; 3],
  correlation: Correlation,
  steps: List<Step>,
) {
  covariance = chain(variances.map(variance => variance.value().abs()), correlation)
  var model = Model.new(names(3), means.map(mean => mean.value()), covariance) catch _ { return }
  for step in steps {
    before = model.estimates()
    take_step(edit model, step) catch _ { expect model.estimates() == before }
    expect_finite(model)
  }
}

test "any reading is refused with no effect, or leaves finite answers" (
  variances: [Number; 3],
  means: [Number; 3],
  correlation: Correlation,
  changes: List<Change>,
) {
  covariance = chain(variances.map(variance => variance.value().abs()), correlation)
  var model = Model.new(names(3), means.map(mean => mean.value()), covariance) catch _ { return }
  for change in changes {
    before = (model.estimates(), model.report())
    make_change(edit model, change) catch reason {
      expect (model.estimates(), model.report()) == before
      expect change is :exact(_) or reason is not :contradiction(_)
    }

    expect_finite(model)
  }
}

// c offsets b's term, so it's determined if the total is too large for that term to show.
test "a total is refused if holding a determined variable still would overflow" {
  var model = Model.new(names(3), [0.0; 3], chain([1.0, 1e295, 1e-323], -1))
  expect state(edit model, [1.0, 1e-20, 1e307], 1e150) fails :beyond_precision
  state(edit model, [1.0, 1e-15, 1e307], 0.0)
  expect (1e307 * model.spread("c") / (1e-15 * model.spread("b"))).is_near(1.0, 1e-9)
  expect_finite(model)
}

// The total's spread is 1e330 times b's, which is more than a float can hold.
test "a huge total still moves a tiny variable that's correlated with it" {
  var model = Model.new(names(2), [0.0; 2], [[1.0, 0.6e-130], [0.6e-130, 1e-260]])
  model.observe_weighted_total([("a", 1e200)], 1e200)
  expect model.mean("b").is_near(0.6e-130, 1e-142)
  expect model.spread("b").is_near(0.8e-130, 1e-142)
}

// Each variable, and each total, is in a unit that's some power of two, from anywhere in a float's
// range. Such scaling is exact, so it mustn't change the answers.
test "evidence in any units gives the same answers, or is beyond precision" (seed: u32) {
  var rng = random.new(seed)
  size = rng.between(2, 6)
  plain = World { ..World.new(edit rng, size, 0), units: List.filled(size, 1.0) }
  powers = List.filled_by(size, _ => rng.between(-480, 480))
  scaled = World { ..plain, units: powers.map(power => F64(1).ldexp(power)) }
  var expected = plain.model(), model = scaled.model(), told = List<Statement>()
  for _ in 0..size + 2 {
    statement = plain.true_statement(edit rng, told)
    used = List.filled_by(size, i => i).filter(i => statement.weights[i] != 0).map(i => powers[i])

    // This keeps each weight, and the total, in range.
    power = rng.between(max(used.max() else 0, 0) - 1000, min(used.min() else 0, 0) + 1000)
    terms = List.filled_by(
      size,
      i => (copy model.names[i], F64(statement.weights[i]).ldexp(power - powers[i])),
    )
    model.observe_weighted_total(terms, F64(statement.total).ldexp(power)) catch :beyond_precision {
      continue
    }

    plain.tell(edit expected, statement)
    told.push(statement)
    for i, name in model.names {
      expect model.mean(name).ldexp(-powers[i]).is_near(expected.mean(name), 1e-8)
      expect model.spread(name).ldexp(-powers[i]).is_near(expected.spread(name), 1e-8)
    }
  }
}
