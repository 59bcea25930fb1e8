import ./descriptions { describe, in_first_person }

test "a rate starts exactly at its threshold" {
  living = [9, 10, 15, 16].map(points => Part.living.rate_for(points))
  mobility = [7, 8, 13, 14].map(points => Part.mobility.rate_for(points))
  expect living == [:nothing, :lower, :lower, :higher]
  expect mobility == [:nothing, :lower, :lower, :higher]
}

test "each activity has five different descriptions, and the first scores nothing" {
  for activity in Activity.all {
    expect Set.of(Level.all.map(level => describe(activity, level))).size == 5
    expect activity.points(:a) == 0
  }
}

test "getting around has three activities" {
  expect Part.mobility.activities() == [:walking, :stairs, :journeys]
}

test "every description can be said in the first person" {
  expect in_first_person(:eating, :e) == "I have to be fed by someone else"
  expect in_first_person(:walking, :e) == "I cannot walk at all"
  expect in_first_person(each(Activity.all), each(Level.all)).starts_with("I ")
}

test "the points are the scheme's" {
  expect Activity.all.map(activity => Level.all.map(level => Int(activity.points(level)))) == [
    [0, 2, 3, 5, 8], [0, 2, 4, 6, 10], [0, 2, 3, 4, 8], [0, 1, 2, 4, 7], [0, 1, 2, 4, 6],
    [0, 2, 4, 7, 10], [0, 1, 3, 4, 6], [0, 3, 6, 9, 12], [0, 1, 2, 4, 6], [0, 2, 5, 8, 11],
  ]
}

test "the first person changes nothing of a description but its verb's ending" {
  (activity, level) = (each(Activity.all), each(Level.all))
  as_third_person = in_first_person(activity, level)
    .replace("I can", "Can")
    .replace("I need ", "Needs ")
    .replace("I have ", "Has ")
  expect as_third_person == describe(activity, level)
}
