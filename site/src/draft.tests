import ./tiny_club { band, dot, eve, lunch, outings, roses }

test "a draft gives its outing back, with no spaces around its name" (outing: Outing) {
  expect Draft { ..Draft.of(outing), name: " Quiz " }.outing() == Outing { ..outing, name: "Quiz" }
}

test "there's no outing until the price, the walk and the seats all read" {
  whole = Draft.of(lunch)
  expect Draft { ..whole, price: none }.outing() is none
  expect Draft { ..whole, walk: none }.outing() is none
  expect Draft { ..whole, seats: "x" }.outing() is none
}

test "there's nothing to take in for an outing that's as it was seen, or for a new one" {
  for before in [Draft { ..Draft.of(lunch), price: 1 }, Draft.fitted_to([dot, eve])] {
    var draft = copy before
    expect draft.catch_up(outings) is none and draft == before
  }
}

test "another tab's changes go into the fields that haven't been typed in" {
  theirs = Outing { ..roses, id: lunch.id, seats: 3 }
  var untouched = Draft.of(lunch)
  expect untouched.catch_up([band, theirs]) == :changed(theirs) and untouched == Draft.of(theirs)

  var typed = Draft { ..Draft.of(lunch), price: none, walk: 7, seats: "x" }
  expect typed.catch_up([band, theirs]) == :changed(theirs)
  expect typed == Draft { ..Draft.of(theirs), price: none, walk: 7, seats: "x" }
}

test "the draft of a deleted outing becomes a new one's, and keeps what was typed" {
  typed = Draft { ..Draft.of(lunch), seats: "8" }
  var draft = copy typed
  expect draft.catch_up([roses, band]) == :deleted and draft == Draft { ..typed, seen: none }
  expect draft.outing() == Outing { ..lunch, id: unsaved_id, seats: 8 }
}
