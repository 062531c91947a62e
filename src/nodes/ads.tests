import ./samples { any_car, at, car, cars_since }

const renewal = Change { ad: 1, revision: 5, action: :renew }

test "an ad expires at the very end of its lifetime, and then can't be renewed" {
  expect any_car.matches(car(1), at(100h - 1ms)) and car(1).allows(renewal, at(100h - 1ms))
  expect not any_car.matches(car(1), at(100h)) and not car(1).allows(renewal, at(100h))
}

test "a renewal starts a whole new lifetime" {
  renewed = car(1).changed(renewal, at(90h)) else panic("it wasn't sold")
  expect not renewed.is_expired(at(189h)) and renewed.is_expired(at(190h))
}

test "a repeated or overtaken change isn't allowed" {
  expect not Ad { ..car(1), revision: each(5, 6) }.allows(renewal, at(1h))
}

test "a query matches its category, up to and including its price" {
  expect Query { category: :cars, max_price: 30_000 }.matches(car(1), at(0s))
  expect not Query { category: :cars, max_price: 29_999 }.matches(car(1), at(0s))
  expect not Query { category: :pets, max_price: 30_000 }.matches(car(1), at(0s))
}

test "a query matches ads that were listed at or after its cutoff" {
  expect cars_since(each(-1ms, 0s)).matches(car(1), at(1h))
  expect not cars_since(1ms).matches(car(1), at(1h))
  expect not cars_since(0s).matches(car(1), at(100h))
}

test "a renewal makes an ad newer, and an edit doesn't" {
  action = each(Action.renew, Action.reprice(5))
  changed = car(1).changed(Change { ..renewal, action }, at(9h)) else panic("it wasn't sold")
  expect cars_since(9h).matches(changed, at(10h)) == (action is :renew)
}
