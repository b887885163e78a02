# moods

This Stet package helps the members of a book community to browse by mood and subject. Members give books thousands of untidy tags, from "cozy" to "Made me cry!", and the package finds a few *themes* in them. It describes each book as a mixture of those themes, and each theme as a mixture of tags. It can then suggest the tags that a book lacks, and answer requests such as "this book, with less gloom and more adventure". It reads no files and uses no ports.

## Finding themes and browsing by them

Add the package to your program with `stet add PATH/TO/THIS/FOLDER club/moods`. Put your members' tags in a `Tally`, pass that to `Moods.find`, and ask the result your questions.

```stet
import club/moods { Moods, Options, Request, Tally }

fn main() {
  var tally = Tally()
  for (member, book, tag) in [
    ("ann", "The Road", "gloom"), ("bo", "The Road", "Made me cry!"),
    ("ann", "Old Yeller", "made-me-cry"), ("bo", "Old Yeller", "#gloom"),
    ("bo", "Old Yeller", "the dog dies"),
    ("ann", "The Terror", "gloomy"), ("bo", "The Terror", "adventure"),
    ("ann", "Kidnapped", "adventure"), ("bo", "Kidnapped", "sea"),
    ("ann", "Treasure Island", "Adventure"), ("bo", "Treasure Island", "sea"),
    ("cy", "Kidnapped", "to read"), ("cy", "The Road", "To-Read"),
  ] {
    tally.add(member, book, tag)
  }

  tally.mark_spoiler("the dog dies")
  tally.merge("gloomy", "gloom")
  tally.ignore("to read")
  found = Moods.find(tally, Options { themes: 2 })
  request = Request { like: "The Road", less: ["gloom"], more: ["adventure"], count: 1 }
  for answer in found.browse(request) {
    Console.print("{answer.book}: {found.describe(answer.book)}")
  }
}
```

That prints:

    The Terror: 50% sea & adventure, 50% made me cry & gloom

The result is a snapshot, so **find the themes again after you mark a spoiler**, or after any other change to the tally.

### The demo

The demo finds five themes in 45 well-known books, with made-up readers. Run it from this folder, either by itself or with a title and some wishes.

    stet build demo/main.stet -o tmp/demo
    tmp/demo
    tmp/demo "Gone Girl" less dark more cosy

### Filling a tally

| Call | What it does |
|-|-|
| `tally.add(member, book, tag)` | Records a tag, and says whether it was `:counted`, `:repeated` or `:blank`. |
| `tally.size()` | Says how many tags have been counted. |
| `tally.mark_spoiler(tag)` | Hides a tag on every book. |
| `tally.merge(tag, into)`, `tally.separate(tag)` | Makes two tags count as one, or undoes that. |
| `tally.ignore(tag)`, `tally.stop_ignoring(tag)` | Leaves out a tag that isn't a mood, or brings it back. |
| `tally.label(tag, label)` | Names the theme that a tag leads, in your own words. |

You can mark, merge, ignore or label a tag before anybody has used it. A tag is blank if it has only spaces and punctuation. Given one, the calls in the last three rows fail with `BlankTag` and change nothing.

### Options

`Moods.find(tally, options)` takes these options, and you can leave out any or all of them. It fails with `:too_few_tags` if no tag is left to find themes in.

| Option | Default | What it does |
|-|-|-|
| `themes` | 8 | Sets the most themes to find. You get fewer if the tags don't support so many. |
| `min_books` | 2 | Leaves out any tag that's on fewer books than this. |
| `min_fit` | 0.005 | Sets the bar, from 0 to 1, that a book's fit has to reach for it to have a profile. |
| `tries` | 3 | Runs this many searches, and keeps the best. |
| `max_rounds` | 200 | Ends a search after this many rounds. |
| `min_gain` | 0.00001 | Ends a search once a round improves the fit by no more than this fraction. |
| `seed` | 0 | Picks where the searches start. The same seed and tags always give the same themes. |

`themes`, `tries` and `max_rounds` have to be at least 1, and `min_gain` can't be negative.

### Asking questions

| Call | What it does |
|-|-|
| `found.themes(tag_count, book_count)` | Lists each theme's name, and its leading tags and books. |
| `found.shares(book)`, `found.profiles()` | Gives one book's or every book's *profile*, which is its whole percent of each theme. |
| `found.describe(book)` | Puts those shares into words. |
| `found.suggest_tags(book, count)` | Lists likely tags that the book lacks. |
| `found.browse(request)` | Finds books like one book, with more or less of some tags. |
| `found.nearest(mixture, count)` | Finds the books that are nearest to a mixture. |
| `found.blend([("cozy", 2), ("mystery", 1)])` | Makes a mixture from so many parts of each tag. |
| `found.tag_shares(tag)` | Says how a tag is divided among the themes. |
| `found.tags`, `found.theme_count()` | Gives the tags that were used, and the number of themes. |
| `found.fit` | Says how much of the tags the themes account for (`explained`), how many `rounds` the best search took, and whether it `has_settled`. |

Every count is 5 by default. A `Request` has the book to start from (`like`), the lists of tags `more` and `less`, which are empty by default, and a `count`. Its `step` says how many points of the book's shares each tag moves, from 0 to 100, and is 30 by default.

You can also make a mixture of themes, as in `Shares.of([60, 40])`. It needs a number for each theme that was found, or `nearest` fails with `:wrong_share_count`, which has both numbers. A question fails with `:no_profile` for a book that has none, or with `:unknown_tag` for a tag that no theme has. A blend with no parts fails with `:empty_blend`.

## The rules

NOTES.md has the finer points that these leave out.

### Counting tags

Tags are compared and shown in a *tidy spelling*, so "#Made-Me-CRY!!" is "made me cry". A member counts once for a book and a tag, however often they give it.

A tag counts for more on a book the more members gave it, by the logarithm of their number, and the fewer books have it. Every book's weights are then scaled to the same length, so that a bestseller has no more say in the themes than any other book.

A tag only counts in full if it has the book's *quorum*. That's a tenth of the book's most votes for one tag, once each tag's votes are multiplied by the fraction of books that lack it. So "to read" raises a quorum very little if nearly every book has it. Below the quorum a tag fades by the square, so with a tenth of it, it keeps a hundredth of its weight. Once 1,000 members have given a book any one tag, a tag that only one member gave it counts for nothing.

### Merging and ignoring

Each tag starts as a *group* of its own, named by itself.

- `merge("cosy", "cozy")` joins the two tags' whole groups, under the name of the second's group. If they're one group already, nothing changes.
- `separate("cosy")` takes the tag out of its group, with its own votes. Separating the tag that names a group breaks it all into lone tags.
- `ignore("to read")` leaves out the tag's group for as long as the tag is in it, as if nobody had given those tags. It doesn't cover "toread", and makes nothing a spoiler.
- `stop_ignoring("to read")` stops ignoring every tag of its present group.

These apply to votes that were given before or after the call. What `add` and `size` report goes by tidy spelling alone.

When themes are found, a group is one tag, shown only by its name. A member who gave a book several of its tags counts once, and a book counts once toward `min_books`. In a request, any of its tags stands for the group, and a book that has any of them is never offered it.

### Spoilers

A spoiler is never shown. A tag is one if the letters and digits of its tidy spelling, in any script and with their accents, are the same as a marked tag's, or have "spoiler" in them. So marking "the dog dies" also hides "#TheDogDies" and "the dog dies 😭". A marked tag with no letters or digits, such as "💀", hides only that tidy spelling.

A few emoji can stand for letters or digits, such as ™, Ⓜ️ and 2️⃣. In a tag or a mark, each is read both as those and as nothing, and any match hides the tag. So marking "the dog dies™" hides "the dog dies", and marking "other" hides "Ⓜ️other" but leaves "mother" alone. A tag with two or more such emoji is always a spoiler.

If a tag that's been merged is a spoiler, every tag in its group counts as marked, even if the group is ignored. So tags with the same letters and digits are hidden, and in turn their groups. That lasts only while they're grouped, and real marks stay.

### Themes and profiles

Each theme starts from the tag that has the most weight on books that are unlike the earlier themes' starts. It takes the tags of one such book, drawn by `seed`, and the search goes on from there. So plainly separate genres each get a theme before a small series does, or any genre gets a second. The themes are then numbered from 0, largest first.

A book's shares are never negative, and total exactly 100. Its *fit* is the fraction of its own weighted tags that the themes account for. A book whose fit is under `min_fit` has no profile, and is never described, listed or given as an answer. That bar changes no theme, and no other book's shares.

### Names and labels

The themes get their usual names in order. A name is the leading tag, " & ", and the heaviest other tag that has at least 1% of the leader's weight and makes an allowed name. A name isn't allowed if it would be a spoiler when typed as a tag, or has the same two tags as an earlier name, in either order. A tag that's passed over stays in the theme's list of tags. If no tag will do, the name is the leading tag alone.

Then, largest first, a theme whose leading tag has a label takes that as its whole name. After `tally.label("gloom", "Tearjerkers")`, a book that was "93% gloom & bleak" is "93% Tearjerkers", and nothing else changes. The theme keeps its usual name if another has exactly that name by then, or if the label would be a spoiler when typed as a tag. The label is kept, and is used once it's allowed.

A label is stored just as you typed it, and replaces the tag's old one. One that's empty, or has only white space and invisible characters, removes it. A group uses only the label of the tag that names it, and the others' come back when they're separated. A label on a tag that leads no theme does nothing.

### Requests

An answer from `browse` is another book, which has noticeably more of each tag in `more`. It has noticeably less of each tag in `less`, unless the starting book had hardly any, and it never has more. The nearest to what was asked for comes first.

How much of a tag a book has goes by its themes. A tag that leads a theme, or has half its leader's weight, is divided among the themes by how its weight in each compares with that theme's leader's. So, rounding aside, a theme that "gloom" leads is at least as gloomy as any other. A fainter tag is divided by its weights alone.

## Limits

**Tags**
- Tidying joins some tags that differ. ".5 stars", "-5 stars" and "~5 stars" are all "5 stars", and the flags of Scotland and Wales are both "🏴". It also shows "4½ stars" as "41⁄2 stars".
- Synonyms, plurals and spellings such as "slow burn" and "slowburn" are separate tags until you merge them.
- The package can't tell "to read" from a mood. It becomes a theme if many books have no other tag, so it's best ignored.
- One member's mood counts for nothing beside 1,000 votes for "to read", and the book may then have no profile. The mood counts once a second member gives it, or you ignore "to read".

**Spoilers**
- Other words for the same thing, such as "dog dies", need their own mark or a merge. So does a spoiler that's typed with extra letters or digits, other accents or other letters. That includes "omg the dog dies", "the dog dies <3", "the dóg dies", "spóiler", Greek capitals without their accents, and "heʼs dead" with the letter ʼ for an apostrophe.
- A mark is matched as a whole. Marking "spoiler: the dog dies" doesn't hide "the dog dies", and marking that doesn't hide the label "Books Where the Dog Dies". Marking "💀" doesn't hide "💀💀".
- Each name is judged by itself. With "the dog dies" marked, a book could still be "60% the dog, 40% dies", and a theme's list of tags can have "the dog" and then "dies".
- Some harmless words are hidden with no warning, such as "Top 1️⃣0️⃣" and the label "Spoiler-Free Reads". Merging one of them, or any other spoiler, with "cozy" hides "cozy" until you separate them.

**Themes**
- The search finds a good fit, and not always the best. If there are more genres than themes, some share a theme or have none. A genre can also miss out if no tag is on many of its books, if its main tags are mostly another's, or if it's several times smaller than a genre that has subgenres. Asking for more `themes` helps, and more `tries` may.
- One member's tag on a few books can become a theme, since `min_books` counts books and not members. With themes to spare, one member's "lent to my mother" on three books can make them "86% cozy, 14% lent to my mother". Raise `min_books`, or ignore the tag.
- "Largest first" counts books that have no profile, so a theme that lists 20 books can come before one that lists 30.
- Themes that are named by one tag alone may share that name, so tell them apart by their numbers.

**Profiles and requests**
- A thinly tagged book can fall under the bar, even if its few tags belong to a theme.
- Spoilers, ignored tags and tags that `min_books` leaves out don't count against a book's fit. So a tax guide with one stray "tea" can be cozy, if no other book has its tags about tax. Nor do they count when the more tagged book wins a tie.
- A tag that no theme is about still steers requests, by its traces in the themes. If "tax" is only on books with no profile, asking for more of it can give cozy books, and those books may be offered it.
- Requests go by themes, and not by votes. An answer to "less gloom" has less of the gloomy themes, but more members may still have tagged it "gloom". An answer to "more" needn't have the tag at all.

**Size**
- `add` files its votes in batches, so the odd call takes milliseconds. It takes nearly twice as long if the names and tags are all over 24 bytes, and it also slows down past 8 million members, 2 million books or a million tags.
- Each mark or merged tag with several emoji such as ™ is compared with every tag, which adds about 1.4 ms to a find with 50,000 tags.

## What's proved

These hold for every call that returns. Two gaps are shared by many of them:
- They go by a tag's tidy spelling, and spoilers by its letters and digits. Working those out, and the other readings of emoji such as ™, are only tested.
- None says that the themes are good ones, or that any book gets a profile. That's only tested.

The rules that span several calls are in proved.stet, apart from the one that compares two finds, which is in src/finding.stet.

**Counting**
- A member's tag on a book is counted the first time and never again, whatever was added in between. No new tag is refused unless it's blank, and no vote is lost or made up.
- The themes are found from a table of books and groups. Each number in it is how many different members gave that book any tag of that group, and it has every book with one of those groups. That it has just the groups that `min_books` allows, and how the numbers are then weighted, are only tested.

**Merging and ignoring**
- `merge` and `separate` change the groups and their names just as the rules above say, and no other call changes them. `ignore` adds just its own tag to those that are ignored, and `stop_ignoring` removes just its group's.
- Those four fail only for a blank tag, and then change nothing. None of them adds or loses a vote, or a mark that `mark_spoiler` made.
- Each of `found.tags` is a group's name, and no tag of that group is ignored. A result has the groups that the tally had at the find.

**Labels**
- `label` stores the text exactly as it's given, or removes the tag's label if the text is invisible, though which characters count as that is only tested. It fails only for a blank tag, and then changes nothing. It changes nothing else in the tally, and no other call changes a label.
- If two tallies differ only in their labels, the results that are found from them differ only in the themes' names. That labels don't make a find fail, and that suggestions and requests take no notice of the names, are only tested.
- Each theme in turn takes its leading tag's label, unless that's a spoiler or a theme's name by then. Of this, it's proved that a find shows no label that's a spoiler or a repeat, as the rule for names below says. That an allowed label does appear, and on the right theme, is only tested.

**Shares**
- Shares are never negative and total exactly 100, for every profiled book. `shares` and `profiles` never panic, and `shares`, `describe` and `suggest_tags` answer for just the books that `profiles` lists.
- Rounding moves each share by less than one point, going by nine digits of the book's weights. `Shares.of` does the same, exactly. Which themes get the spare points, and that each title gets its own row of weights, are only tested.
- No book has a profile if the fit that was measured for it is under the bar. Measuring the fit, and that the bar changes nothing else, are only tested.

**Spoilers and suggestions**
- A tag that was marked when the themes were found, or has a marked tag's letters and digits, or has "spoiler" in its own, is never among `found.tags`, a theme's leading tags or the suggestions.
- Nor is a tag that's merged with such a spoiler, or that has the letters and digits of one that is. If any merged tag is hidden, its whole group counts as marked, however many groups the spoiler passed through. That no more is hidden than this calls for is only tested.
- Adding a tag never changes which tags are hidden.
- A theme's name is one or two of `found.tags`, or the label of one. No name is a spoiler in any of those ways, and two themes share a name only if it's a single tag. Which tags are picked for a name, and that it isn't an earlier name's two tags the other way round, are only tested.
- A description has nothing but each of the book's shares, once, with its theme's name.
- A book is never offered a group if any member had given it one of the group's tags when the themes were found. That it's offered the likeliest of the rest is only tested.

**Browsing**
- No answer from `browse` is the starting book. Going by the shares, each has more of every tag in `more`. It has less of every tag in `less`, or the same if the starting book had hardly any.
- Of the books that go the right way by the margin in NOTES.md, `browse` gives the nearest to what was asked for, in order. It gives fewer than `count` only if there are no more. `nearest` likewise gives the books nearest to its mixture. That the more tagged book wins a tie is only tested.
- A request is only refused for a book with no profile, or a tag whose group has no weight in any theme. `nearest` refuses just the mixtures that don't have a share for each theme.
- These rules go by how each tag is divided among the themes. No theme's share of a tag is more than a point over that of a theme where it has the leading weight. Finding each theme's leading weight, the rest of the division, and mixing tags by `blend` are only tested.

**Updates**

The search updates two *factors* in turn: the books' weights in the themes, and the tags'.
- An update never panics, so every index in it and in its matrix products is in range. That rests on the layout of the products, which is checked at run time, once for each find.
- Before each update, the step that rescales the themes has just run on the same two factors. That it brings them to one scale is only tested.
- If the weighted table's numbers are from 0 to 1, the factors stay finite and not negative through the whole search. They're finite because an update caps them at 10^15, a million times what a search should reach. That the table's numbers are in that range is only tested.

## What's only tested

- Each update matches a plain F64 version (src/plain.tests) within 1/10,000 of the row's largest weight, on random tables and through the rounds of the searches that `Moods.find` runs, including ones with themes to spare, and with genres of very uneven sizes. That needs the themes to be on one scale, so a search rescales them when they drift apart. A tag on up to five million books is tested too. The products match a plain version exactly.
- Suggestions agree with a plain version that tries every tag. The day's answers are compared with recorded ones (test/day.sh), and `browse` and `nearest` agree with plain versions on a whole day's books (test/plain_day.sh).
- After any drawn run of merges, ignores, their undoing and marks, the themes, shares and suggestions are exactly those for members who typed each group's name, and never gave an ignored or hidden tag (tests/retyping.tests). The themes and shares are compared on a whole day with 10,000 merges too (test/merged_day.sh).
- With drawn labels among those steps, the names are those that a plain version of the rule gives, and the answers to requests are as they'd be without labels.
- No tag is named, listed or suggested for a mere trace of weight, as NOTES.md defines that. A faint tag can still be listed or suggested, if no other theme has much more of it.
- One member's tags, up to 4,000 of them, don't outweigh a mood that thousands gave the same book, and "to read" doesn't drown one (tests/popular.tests). The day's hundred most tagged books get a median of at least 30% of their main genre (test/popular_day.sh).
- The themes that a made-up community was built from are found again, and separate genres each get a theme (tests/genres.tests).
- Repeats, spoilers, the order of the tags and the number of cores don't change the fit.
- A spoiler stays hidden with any of Unicode's spaces, punctuation or emoji in or around it, and in capitals. A mark hides no other words. Tags and marks with emoji such as ™ are compared with a plain version that lists all of their readings (tests/spoilers.tests).
- A tag counts once inside tildes, or any of Unicode's punctuation or invisible characters. A tag that's shown is the same tag when it's typed back, with any one of Unicode's characters in it (test/typed_back.stet).

Other indexes and sums are checked at run time. Apart from the calls named above, the package isn't proved free of panics, so that `add`, `merge`, `label`, `find`, `describe` and `browse` return at all is only tested.

## How it works, and how fast

src/finding.stet has the steps of a find. The table of books and tags stays sparse, and its nonnegative factors are found by hierarchical alternating least squares. The matrix products and updates run 8 or 16 floats at a time, on every core. Requests search a tree of the books.

bench/day.stet times a large community's day, which has 10 million taggings by 300,000 members, on 200,000 books with 50,000 tags.

    stet build bench/make_day.stet -o tmp/make_day && tmp/make_day 1 30 > tmp/day.tsv
    stet build bench/day.stet -o tmp/day && tmp/day 1 < tmp/day.tsv

On four shared cores of an AMD EPYC, it takes about 3.1 s and 330 MB. These are the medians of eleven runs.

| Part | Time |
|-|-|
| Reading and adding the taggings | 1.4 s |
| Finding 24 themes | 1.5 s |
| Listing the themes | 1.4 ms |
| Describing a book | 0.5 µs |
| A `browse` request | 13 µs |
| A `nearest` request | 4 µs |
| Suggesting tags | 1.7 µs |

The length of a search depends on its seed, and ten seeds gave finds of 1.2 to 2.4 s.

bench/merged_day.stet merges 10,000 of that day's most used tags. A find then has to sort each book's votes by member, but it has fewer tags, and one with a single round takes about 0.2 s either way. bench/large.stet times 5 million taggings that are spread evenly, whose 16 themes are found in about 0.4 s.
