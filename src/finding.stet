// The steps from a tally to its themes.

part of model

// Finds the themes, which are numbered from 0, largest first. Spoilers are taken out beforehand, so
// they can't even be guessed from which books are grouped together.
pub fn Moods.find(tally: Tally, options: Options = Options {}) -> Moods fails Problem {
  claim if succeeds { result.has_allowed_tags(tally, spoilers_of(tally)) }
  claim if succeeds { result.has_allowed_names(tally, spoilers_of(tally)) }
  claim if succeeds { result.keeps_to_the_bar(tally, options) }
  claim if succeeds { result.knows_given_tags(tally) }

  Counts { books, tags, members } = take count(tally, options.min_books)
  if books.is_empty() { fail :too_few_tags }
  catalog = Catalog(books, members)

  (found, fits) = factor_counts(members, options)
  themes = ChosenThemes(found)
  mixtures = themes.mixtures(found.tags)
  theme_names = name_themes(tally, tags, mixtures)

  profiled = catalog.most_tagged_first.filter(
    row => themes.gives_weight(row) and fits[row] >= options.min_fit
  )
  ((percents, tree), shelf) = parallel.both_complete(
    () => round_and_index(found.books, profiled, themes),
    () => Shelf(catalog, profiled, themes.strengths),
  )

  groups = groups_of(tally)
  Moods { tags, fit: found.fit, groups, mixtures, theme_names, shelf, percents, tree }
}

// Returns the factors and each book's fit. The weighted table is freed before the shelf is made.
fn factor_counts(take members: Sparse<u32>, options: Options) -> (Factoring, List<F64>) {
  weights = weigh(members)
  found = factoring.factorize(weights, options)
  fits = book_fits(weights, found.books, found.tags)
  (found, fits)
}

// Returns the percents of each of `rows`, and the tree that requests search them by.
fn round_and_index(books: Factor, rows: [u32], themes: ChosenThemes) -> (List<u8>, Tree) {
  percents = round_books(books, rows, themes.totals, themes.in_use)
  tree = Tree(percents, rows.size, themes.in_use.size)
  (percents, tree)
}

// Its tags are the names of groups that may be shown, and requests go by the same groups.
spec fn Moods.has_allowed_tags(self, tally: Tally, spoilers: Spoilers) -> Bool {
  identical(@groups, groups_of(tally))
    and every tag in @tags { is_shown_name(tally, spoilers, tag) }
}

// A name is made of those tags, or is the label of one. Unless it's just one of them, it isn't a
// spoiler when it's read as a tag.
spec fn Moods.has_allowed_names(self, tally: Tally, spoilers: Spoilers) -> Bool {
  every name in @theme_names {
    (is_name_from(name, @tags) or is_label_from(tally, name, @tags))
      and (@tags.has(name) or not spoilers.hides(tidy(name)))
  }
}

// No book has a profile if its fit is under the bar.
spec fn Moods.keeps_to_the_bar(self, tally: Tally, options: Options) -> Bool {
  counts = count(tally, options.min_books)
  (_, measured) = factor_counts(counts.members, options)
  every book in @shelf.titles {
    any row, title in counts.books {
      title == book and measured.get(row) is some(fit) and fit >= options.min_fit
    }
  }
}

// It knows each tag that a member has given to a profiled book.
spec fn Moods.knows_given_tags(self, tally: Tally) -> Bool {
  every book in @shelf.titles {
    every tag in @tags { voters(tally, book, tag) == 0 or @has_tag(book, tag) }
  }
}

// Labels change nothing in a result but the themes' names.
pub proof fn labels_change_only_names(tally: Tally, relabeled: Tally, options: Options) {
  require differ_only_in_labels(tally, relabeled)
  claim if Moods.find(tally, options) returns found {
    if Moods.find(relabeled, options) returns other {
      identical(found, Moods { ..other, theme_names: found.theme_names })
    }
  }

  labels_are_not_counted(tally, relabeled, options.min_books)
}
