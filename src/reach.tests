import /tests/shapes { arrows }

test "the best node is found through a cycle, and in one direction only" {
  scores = [5, 1, 2, 3, 4, 9]
  edges = arrows([(0, 1), (1, 2), (2, 3), (3, 1), (2, 4)])
  expect Reach.upward(6, edges).best((a, b) => scores[a] > scores[b]) == [0, 4, 4, 4, 4, 5]
  expect Reach.upward(6, edges).best((a, b) => scores[a] < scores[b]) == [1, 1, 1, 1, 4, 5]
  expect Reach.downward(6, edges).best((a, b) => scores[a] > scores[b]) == [0, 0, 0, 0, 0, 5]
}
