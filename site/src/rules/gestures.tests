// touch.tests has what a page test can do. These are the orders of events that it can't make.

const mouse = 1
const finger = 2
const other_finger = 3

test "a finger whose lifting went unheard loses its line, and doesn't crowd out the next" {
  var gestures = Gestures()
  expect gestures.land(finger, 0, is_primary: true) and gestures.move(finger, 1.5, 0.5)
  expect gestures.line() == [0, 1]
  expect gestures.land(other_finger, 5, is_primary: true) and gestures.line() is none
  expect gestures.release(other_finger) is none and gestures.tapped == 5
}

test "a mouse can't take a finger's line, and its click doesn't come between two taps" {
  var gestures = Gestures()
  expect gestures.land(finger, 5, is_primary: true)
  expect not gestures.press(mouse, 9) and not gestures.move(mouse, 9.5, 0.5)
  expect gestures.release(mouse) is none and gestures.release(finger) is none
  expect gestures.press(mouse, 9) and gestures.release(mouse) == [9]
  expect gestures.land(finger, 5, is_primary: true) and gestures.release(finger) == [5]
}
