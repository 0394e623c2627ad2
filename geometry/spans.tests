fn span(from: F64, to: F64) -> Span { Span { from, to } }

expect without([span(0, 9)], span(2, 3)) == [span(0, 2), span(3, 9)]
expect without([span(0, 2), span(3, 4), span(5, 9)], span(1, 6)) == [span(0, 1), span(6, 9)]
expect without([span(0, 2), span(5, 9)], span(2, 5)) == [span(0, 2), span(5, 9)]
expect without([span(0, 2)], span(0, 2)) == []
