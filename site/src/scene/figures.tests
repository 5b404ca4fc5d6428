test "sheep on top are content, and those at the bottom aren't" (number: Number) {
  expect resting_mood(number, :white, 1) is :calm | :nosy
  expect resting_mood(number, :white, 8) is :cross | :squashed | :dizzy
}
