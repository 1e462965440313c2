fn Payment.parts(self) -> (Int, Int, Int) { (@released, @held, @forfeited) }

test "the held part is rounded up to a rupee" {
  expect Payment(5000, 20).parts() == (4000, 1000, 0)
  expect Payment(1001, 20).parts() == (800, 201, 0)
  expect Payment(1, 1).parts() == (0, 1, 0)
  expect Payment(max_fee, 100).parts() == (0, max_fee, 0)
}

test "a cheap replacement leaves some held money to release" {
  var payment = Payment(5000, 20)
  expect payment.forfeit_toward(300) == 300
  expect payment.parts() == (4000, 700, 300)
  payment.release()
  expect payment.parts() == (4700, 0, 300)
}

test "a costly replacement takes all that's held, and no more" {
  var payment = Payment(5000, 20)
  expect payment.forfeit_toward(each(1000, 1001, max_fee)) == 1000
  expect payment.forfeit_toward(1) == 0
  expect payment.parts() == (4000, 0, 1000)
}

expect Payment(3000, 20, recovered: 1000).paid_by_society() == 2000
