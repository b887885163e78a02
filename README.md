# moods

A Stet package that factors a table of books and readers' tags into a few additive themes.
