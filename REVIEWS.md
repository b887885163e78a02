# Reviews

## 2027-01-08, at 61c1790

One bug was found. Options are the defaults unless given, and one member gives each tag.

### Bug: a whole genre gets no theme, while a theme is spent on two books or on a repeat

**Input A.** "cozy book 0" to "cozy book 99" have "cozy", and "gloom book 0" to "gloom book 99" have "gloom". There are also 100 two-book series: "series Na" and "series Nb" have only "series N", for N from 0 to 99. Ask for two themes.
- **Right:** "cozy" and "gloom", which explain 0.5 of the table. `tries: 10` finds that.
- **Seen:** "cozy" and "series 20", which explain 0.255, with `has_settled: true`. All 100 gloomy books fail with `:no_profile`, and asking for "gloom" fails with `:unknown_tag`. Of seeds 0 to 99, 53 lose a genre.

**Input B.** There are eight genres: cozy, gloom, adventure, mystery, romance, horror, space and history. For each genre G and N from 0 to 99, "G book N" has the tags "G" and "G R", where R is N mod 5. Ask for the default eight themes.
- **Right:** a theme for each genre, and 800 profiles. `tries: 30` finds that.
- **Seen:** history has two themes, "history & history 3" and "history 2 & history", and cozy has none. All 100 cozy books fail with `:no_profile`, and "cozy" is an unknown tag. Of seeds 0 to 99, 99 lose a genre. Giving every book "to read" too loses the same books.

**Why it's wrong.** SPEC.md has members browse by mood, and here one of the commonest moods can't be browsed at all, with no warning. README.md allows a fit that's "not always the best", and says that two themes may merge when there are dozens. This is with two or eight, and on most seeds.

**How far it reaches.**
- A also happens with untidy tags. I drew 20 communities with eight genres of 100 books, where a fifth of the taggings took any genre, and added 100 such series. With the default seed, a series took a theme in all 20. With 400 series, they took three of the eight.
- On the benchmark day with 10,000 such series added, "series 477" is one of the 24 themes.
- More tries aren't always enough. With eight genres of 100 books, tagged as in A, and 200 series, `tries: 30` still gives two of the eight themes to series.
- B needs genres that hardly share a tag. With 0.5% of taggings taking any genre, only 1 of 40 drawn communities lost one.

### For the owner to decide

README.md or NOTES.md allows each of these, but they could hurt a user. I saw each one.

1. **A tag that no theme is about still steers requests.** Take `shelf_with_tax_books` in tests/fit.tests, with two themes, where the tax books have no profile. "Gloom 1" with more "tax" answers "Cozy 1", "Cozy 2" and "Cozy 10", and `blend` makes "tax" 100% cozy. "Cozy 9" is offered "law" and "tax", at 0.05% of the leading tag's weight. That isn't a trace by NOTES.md, since no other theme has more of them. Should such a tag be unknown?
2. **A spoiler with more letters or digits is shown.** With "the dog dies" marked, "omg the dog dies", "the dog dies <3" and "the dog dies :D" are all shown, and so is the label "Books Where the Dog Dies". Readers may take "<3" for an emoji, which rule 3 covers.
3. **Some marks miss what they seem to cover.** Marking "spoiler: the dog dies" or "the dog dies™" leaves "the dog dies" shown. Marking "💀" leaves "💀💀" and "💀😭", though rule 3 says that emoji around a spoiler don't matter. "the dóg dies", "heʼs dead" and "Ⓜ️om dies™" get past marks on their plain spellings.
4. **A spoiler can be read across two names,** as in "50% dies, 50% the dog".
5. **A label can be dropped without a word.** "Spoiler-Free Reads" is accepted and never used, which is the open question in NOTES.md. And a label of only U+200E is used, so a book is "100% " and nothing that can be seen.
6. **Tags on one book are unseen.** A tax guide with "tax", "law", "vat" and one stray "tea" is "100% cozy & tea". Nor do they count toward "the more tagged comes first": with three such tags added, "Heidi" still follows "Cranford" and "Emma", which have two tags to its five.
7. **Tidying joins some tags that differ.** ".5 stars" and "-5 stars" are "5 stars", and the flags of Scotland and Wales are both "🏴". "4½ stars" is shown as "41⁄2 stars".

### What else I tried, with nothing wrong

All of it went through a caller that isn't committed.
- 8,000 drawn runs of adding, merging, separating, ignoring, marking and labeling, with odd options. The tags, names, labels and `browse` answers matched a plain version in Python. Shares totaled 100, and no book was offered a group that it had.
- 200,000 drawn tags of awkward Unicode, typed back, in quotes or brackets, in capitals and decomposed. They only differed for capitals with the Greek iota subscript, which I let go.
- The largest counts, weights and blends, 200,000 tied books, 1.1 million tags, a chain of 300,000 merges and its undoing, tags of a megabyte, and 300 themes. Nothing panicked or took over a minute.
- The demo, with an ignored book, a label and a spoiler as requests, and a missing argument.

I read the tests that compare each update with the plain version, and didn't compare any more myself.
