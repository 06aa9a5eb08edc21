import ./helpers { part }

test "a plan mixes patches and shortcuts, and the longest jump isn't always the best" {
  kept = [part(1, 2, 10), part(2, 3, 90), part(3, 4, 90), part(1, 3, 95), part(2, 4, 20)]
  expect cheapest_route(kept, 1, 4) == [part(1, 2, 10), part(2, 4, 20)]
}

test "a full copy is used only where it's smaller" {
  kept = [part(1, 2, 60), part(2, 3, 50), part(0, 3, 100)]
  expect cheapest_route(kept, 0, 3) == [part(0, 3, 100)]
  expect cheapest_route(kept, 1, 3) == [part(0, 3, 100)]
  expect cheapest_route(kept, 2, 3) == [part(2, 3, 50)]
}

test "an older full copy can begin a plan" {
  kept = [part(0, 1, 5), part(1, 3, 5), part(2, 3, 50)]
  expect cheapest_route(kept, 2, 3) == [part(0, 1, 5), part(1, 3, 5)]
}

expect cheapest_route([part(0, 1, 9)], 1, 1) == []
expect cheapest_route([], 0, 0) == []
expect cheapest_route([part(1, 2, 9)], 1, 3) is none

test "a part matches only bytes of its size and its checksum" {
  open = Part { from: 1, to: 2, size: 4, checksum: sha256.sha256("open") }
  expect open.matches("open") and not open.matches("oven")
  expect not Part { ..open, size: 5 }.matches("open")
}
