fn link(producer: Size, consumer: Size) -> Link { Link { producer, consumer } }

test "producers come first, and otherwise the given order is kept" {
  expect arrange([0, 1, 2, 3], [link(2, 0), link(3, 2)]) == :ordered([1, 3, 2, 0])
  expect arrange([], []) == :ordered([])
}

test "a script that isn't needed holds nothing up" {
  expect arrange([0, 1], [link(5, 0), link(0, 5), link(1, 0)]) == :ordered([1, 0])
}

type Few = Int where 0 <= it < 5

test "whenever there's no order, a real circle is shown" (pairs: List<(Few, Few)>) {
  links = pairs.map(((producer, consumer)) => link(producer, consumer))
  :stuck(left) = arrange([0, 1, 2, 3], links) else return
  circle = circle_among(left, links)
  expect not circle.is_empty()
  for at, step in circle {
    expect links.has(step) and step.consumer == circle[(at + 1) % circle.size].producer
  }
}
