// Three equations, whose solution is 1, -2, 3.
fn equations() -> Errors {
  var errors = Errors.new(3)
  errors.add(0.0, [2.0, 1.0, 0.0])
  errors.add(-2.0, [1.0, 1.0, 1.0])
  errors.add(-10.0, [0.0, 1.0, 4.0])
  errors
}

fn is_near(step: List<F64>?, expected: [F64]) -> Bool {
  change = step else return false
  every at, item in expected { (change[at] - item).abs() < 1e-6 }
}

test "a slightly damped step solves linear equations, and a heavily damped one goes nowhere" {
  expect equations().sum_of_squares == 104.0
  expect is_near(equations().step(1e-12), [1.0, -2.0, 3.0])
  expect is_near(equations().step(1e12), [0.0, 0.0, 0.0])
}

test "an unknown that's held doesn't move, and the others do their best" {
  var errors = equations()
  errors.hold(1)
  expect is_near(errors.step(1e-12), [-8.0 / 84.0, 0.0, 208.0 / 84.0])
}

test "there's no step if the errors don't depend on the unknowns" {
  var errors = Errors.new(2)
  errors.add(1.0, [0.0, 0.0])
  expect errors.step(1.0) is none
}
