# Reviews

The four bugs below have been fixed, and their inputs are now tests.

## 2027-01-08, at 61c1790

One bug was found. Options are the defaults unless given, and one member gives each tag.

### Bug: a whole genre gets no theme, while a theme is spent on two books or on a repeat

**Input A.** "cozy book 0" to "cozy book 99" have "cozy", and "gloom book 0" to "gloom book 99" have "gloom". There are also 100 two-book series: "series Na" and "series Nb" have only "series N", for N from 0 to 99. Ask for two themes.
- **Right:** "cozy" and "gloom", which explain 0.5 of the table. `tries: 10` finds that.
- **Seen:** "cozy" and "series 20", which explain 0.255, with `has_settled: true`. All 100 gloomy books fail with `:no_profile`, and asking for "gloom" fails with `:unknown_tag`. Of seeds 0 to 99, 53 lose a genre.

**Input B.** There are eight genres: cozy, gloom, adventure, mystery, romance, horror, space and history. For each genre G and N from 0 to 99, "G book N" has the tags "G" and "G R", where R is N mod 5. Ask for the default eight themes.
- **Right:** a theme for each genre, and 800 profiles. `tries: 30` finds that.
- **Seen:** history has two themes, "history & history 3" and "history 2 & history", and cozy has none. All 100 cozy books fail with `:no_profile`, and "cozy" is an unknown tag. Of seeds 0 to 99, 99 lose a genre. Giving every book "to read" too loses the same books.

**Why it's wrong.** SPEC.md has members browse by mood, and here one of the commonest moods can't be browsed at all, with no warning. README.md allows a fit that's "not always the best", and says that two themes may merge when there are dozens. This is with two or eight, and on most seeds.

**How far it reaches.**
- A also happens with untidy tags. I drew 20 communities with eight genres of 100 books, where a fifth of the taggings took any genre, and added 100 such series. With the default seed, a series took a theme in all 20. With 400 series, they took three of the eight.
- On the benchmark day with 10,000 such series added, "series 477" is one of the 24 themes.
- More tries aren't always enough. With eight genres of 100 books, tagged as in A, and 200 series, `tries: 30` still gives two of the eight themes to series.
- B needs genres that hardly share a tag. With 0.5% of taggings taking any genre, only 1 of 40 drawn communities lost one.

### For the owner to decide

README.md or NOTES.md allows each of these, but they could hurt a user. I saw each one.

1. **A tag that no theme is about still steers requests.** Take `shelf_with_tax_books` in tests/fit.tests, with two themes, where the tax books have no profile. "Gloom 1" with more "tax" answers "Cozy 1", "Cozy 2" and "Cozy 10", and `blend` makes "tax" 100% cozy. "Cozy 9" is offered "law" and "tax", at 0.05% of the leading tag's weight. That isn't a trace by NOTES.md, since no other theme has more of them. Should such a tag be unknown?
2. **A spoiler with more letters or digits is shown.** With "the dog dies" marked, "omg the dog dies", "the dog dies <3" and "the dog dies :D" are all shown, and so is the label "Books Where the Dog Dies". Readers may take "<3" for an emoji, which rule 3 covers.
3. **Some marks miss what they seem to cover.** Marking "spoiler: the dog dies" or "the dog dies™" leaves "the dog dies" shown. Marking "💀" leaves "💀💀" and "💀😭", though rule 3 says that emoji around a spoiler don't matter. "the dóg dies", "heʼs dead" and "Ⓜ️om dies™" get past marks on their plain spellings.
4. **A spoiler can be read across two names,** as in "50% dies, 50% the dog".
5. **A label can be dropped without a word.** "Spoiler-Free Reads" is accepted and never used, which is the open question in NOTES.md. And a label of only U+200E is used, so a book is "100% " and nothing that can be seen.
6. **Tags on one book are unseen.** A tax guide with "tax", "law", "vat" and one stray "tea" is "100% cozy & tea". Nor do they count toward "the more tagged comes first": with three such tags added, "Heidi" still follows "Cranford" and "Emma", which have two tags to its five.
7. **Tidying joins some tags that differ.** ".5 stars" and "-5 stars" are "5 stars", and the flags of Scotland and Wales are both "🏴". "4½ stars" is shown as "41⁄2 stars".

### What else I tried, with nothing wrong

All of it went through a caller that isn't committed.
- 8,000 drawn runs of adding, merging, separating, ignoring, marking and labeling, with odd options. The tags, names, labels and `browse` answers matched a plain version in Python. Shares totaled 100, and no book was offered a group that it had.
- 200,000 drawn tags of awkward Unicode, typed back, in quotes or brackets, in capitals and decomposed. They only differed for capitals with the Greek iota subscript, which I let go.
- The largest counts, weights and blends, 200,000 tied books, 1.1 million tags, a chain of 300,000 merges and its undoing, tags of a megabyte, and 300 themes. Nothing panicked or took over a minute.
- The demo, with an ignored book, a label and a spoiler as requests, and a missing argument.

I read the tests that compare each update with the plain version, and didn't compare any more myself.

## 2027-01-08, at e9f5633

Three more bugs were found, and the one above is still open. Options are the defaults unless given. One member gives each tag, unless there's a count.

### Bug 1: stray tags outweigh thousands of members, so the most popular books are described wrongly

**Input A.** For N from 0 to 99, "Cozy N" has "cozy", and "Gloom N" has "gloom" and the twenty tags "sad 1" to "sad 20". 10,000 members give "Hit" the tag "cozy". Then one member gives it those twenty tags. Ask for two themes.
- **Right:** "Hit" is all or nearly all cozy, as it was before that member came. 99.8% of its votes say so.
- **Seen:** "60% gloom & sad 1, 40% cozy", on each of seeds 0 to 99. The five books most like it are all gloomy, and it's offered "gloom".

**Input B.** For N from 0 to 999, "Cozy N" has "cozy" and "Gloom N" has "gloom". 10,000 members give "Hit" "cozy", and 10,000 give "Sob" "gloom". For each N, one member puts "shelf N" on both of those books.
- **Right:** "Hit" is mostly cozy and "Sob" mostly gloomy. That's 91% of each one's votes, and no other tag has more than one.
- **Seen:** with two themes, both fail with `:no_profile`. With the default eight, both are "100% shelf 0 & shelf 1".

**Input C** is the benchmark day (`make_day 1 30`), with 24 themes and no marks. Its most tagged book, "toba", has 419,820 votes: 42% for one genre's tags, 20% for a second's, and at most 1% for any other's.
- **Right:** its main genre, "laba toba & gaba toba", leads by far.
- **Seen:** that theme gets 7%, and genres that the book has nothing to do with get 3% or 4% each. With 32 themes, no theme gets over 6%.

The more a book is tagged, the worse it gets, though all the day's books are drawn alike. These are medians, for books whose main genre has a theme of its own:

| Rank by votes | Main genre's part of the votes | Its share |
|-|-|-|
| 1 to 100 | 46% | 12% |
| 301 to 1,000 | 48% | 25% |
| 3,001 to 10,000 | 50% | 44% |
| 10,001 to 30,000 | 51% | 53% |

**Why it's wrong.** SPEC.md has untidy tags describe each book by a few themes, and these are the books that members will look up most. README.md says that weighting keeps bestsellers from taking over the themes, and warns that a *thinly* tagged book may have no profile. Nothing says that a well tagged one loses its own mood, or that one member can overrule 10,000.

### Bug 2: "less gloom" can return the gloomiest books

**Input.** For N from 0 to 99, "Sad N" has "gloom" from 50 members and each of "sad 1" to "sad 20" from one, and "Quest N" has "adventure" from five and "gloom" from two. "Cozy 0" to "Cozy 299" have "cozy" from five. The three true themes are found, and fit exactly: "Sad 0" is "100% gloom & sad 1", and "Quest 0" is "100% adventure & gloom".

| Request | Right | Seen, on each of seeds 0 to 99 |
|-|-|-|
| "Quest 0" with less gloom | Cozy books | Five Sad books |
| "Sad 0" with less gloom and more adventure | Quest books | No answers |
| "Sad 0" with more gloom | No answers | Five Quest books |
| `nearest` to a blend of just "gloom" | Sad books | Five Quest books |

**Why it's wrong.** The second row is SPEC.md's own example, and rule 5 says that an answer "never has more gloom". A Sad book has more by count (50 to 2), by its part of the votes (71% to 29%) and by its description. The answers do follow NOTES.md's formula, since `tag_shares("gloom")` gives the adventure theme 65% and the gloom theme 35%. I count it anyway, since a reader who avoids gloom is sent to books described as 100% gloom. The claims on `browse` go by those same shares, so they can't see it.

### Bug 3: an update of a real search can miss its tolerance

**Input.** "A 1" to "A 100" have "horror", "B 1" and "B 2" have "romance", "C 1" to "C 3" have "space", "D 1" to "D 100" have "cozy" and "space", and "E 1" and "E 2" have "cozy". Every book also has "to read". Ask for three themes.
- **Right:** each update is within NOTES.md's tolerance of the plain version, as SPEC.md and rule 4 say.
- **Seen:** in the 92nd update, a weight of "romance" is 1.5675e-7 where the plain version has 1.5264e-7. That's 4.1e-9 out, and 2.0e-9 is allowed. `expect_plain_search` in src/factoring.tests fails on this input, and 41 of seeds 0 to 99 miss the tolerance.

It also happened in 175 of 5,000 drawn communities with genres of very uneven sizes, by up to 3.5 times the tolerance. Rows with a weight over 0.001 always passed, and I saw no wrong answer come of it, so it's the least of the three.

### For the owner to decide

The documents allow each of these, but they could hurt a user. I saw each one.

1. **One member's private tag can become a theme,** since `min_books` counts books and not members. With 100 cozy and 100 gloomy books, each tagged so by 50 members, one member puts "lent to my mother" on three cozy ones. Everyone then sees "51% lent to my mother, 49% cozy".
2. **"Less" can give a book that more members gave the tag.** In the demo, "A Little Life" with less gloom is answered first by "The Road", which two members call gloomy to its one. NOTES.md says that requests go by themes, but README.md hardly warns of it.
3. **"Largest first" counts books that have no profile.** A cozy theme with 20 profiled books came before a gloomy one with 30, thanks to 40 books under the bar. So it also won a label that both wanted.

### What else I tried, with nothing wrong

All of it went through callers that aren't committed.
- Every update of whole searches against a plain version, on 11,200 other drawn tables, on a tenth of a day with up to 40 themes, and on a hundredth with up to 150.
- A tenth of a day on one to four cores, and added in reverse. The themes and shares were the same.
- Tags of 160,000 stacked accents, flags, joined emoji, open brackets or ligatures. The time grew in proportion, to half a second at most.
- README.md's example, in a new project that gets the package by `stet add`.

I left spoilers, merges and the spelling of tags to the review above.
