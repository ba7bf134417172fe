import ./helpers { span }

type Small = Int where 0 <= it <= 12

expect without(span(0, 10), []) == [span(0, 10)]
expect without(span(2, 10), [span(8, 20), span(0, 3), span(5, 6)]) == [span(3, 5), span(6, 8)]
expect without(span(2, 10), [span(0, 10), span(3, 4)]) == []
expect merged([span(5, 7), span(0, 2), span(2, 3), span(6, 9)]) == [span(0, 3), span(5, 9)]

test "what's left is in order, and no two parts touch" (pairs: List<(Small, Small)>) {
  parts = without(span(1, 11), pairs.filter_map(((start, end)) => between(start, end)))
  for i in 1..parts.size { expect parts[i - 1].end < parts[i].start }
}
