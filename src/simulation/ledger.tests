import /src/nodes/ids { inbox }
import /src/nodes/samples { at, car, older }

// Ad 1 is submitted at the start, and lasts 100h.
fn unmet_by(end: Duration, log: [(Duration, Happening)]) -> Unmet {
  var ledger = Ledger()
  ledger.observe(:asked(:post(car(1))), at(0s))
  for (time, happening) in log { ledger.observe(happening, at(time)) }
  ledger.unmet(at(end))
}

fn asks(action: Action) -> Happening { :asked(:change(1, 100h, action)) }

fn done(action: Action) -> Happening { :told(:changed(Change { ad: 1, revision: 1, action })) }

test "a change is pending until its ad expires, however late the ad was posted" {
  action = each(Action.reprice(5), Action.renew, Action.sell)
  var log: List<(Duration, Happening)> = [(1h, asks(action))]
  if each(true, false) { log.push((50h, :told(:stored(older, inbox, car(1))))) }
  expect unmet_by(100h - 1ms, log) == Unmet { pending: [action] }
  expect unmet_by(100h, log) == Unmet { lapsed: [action] }
}

test "a renewal extends its ad from when it takes effect" {
  log = [(80h, asks(:renew)), (85h, asks(:sell)), (90h, done(:renew))]
  expect unmet_by(190h - 1ms, log) == Unmet { pending: [:sell] }
  expect unmet_by(190h, log) == Unmet { lapsed: [:sell] }
}

test "what's asked after the ad has expired has lapsed too" {
  log = [(90h, asks(:renew)), (120h, asks(:reprice(5))), (180h, asks(:renew))]
  expect unmet_by(181h, log) == Unmet { lapsed: [:renew, :reprice(5), :renew] }
}

test "a change is counted once, even in a run that breaks the rules" {
  asked = [(1h, asks(:reprice(5))), (2h, asks(:sell))]
  expect unmet_by(9h, asked + [(3h, done(:sell))]) == Unmet { pending: [:reprice(5)] }
  expect unmet_by(9h, asked + [(3h, done(:renew))]) == Unmet { pending: [:reprice(5), :sell] }
}
