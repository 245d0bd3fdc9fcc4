import ./notation { parse }

// The one on the right acts first.
expect compose(parse("(1 2)"), parse("(2 3)")) == parse("(1 2 3)")
expect compose(parse("(2 3)"), parse("(1 2)")) == parse("(1 3 2)")
expect compose(parse("(1 2 3)"), parse("(1 3 2)")) == identity()
expect compose(parse("(7 9)"), parse("(1 2)")).moved_points() == [1, 2, 7, 9]
