# Notes

There are no open questions.

## Rules that must always hold
1. A book's theme shares are never negative, and total exactly 100.
2. I count once for a book and a tag, however I spell it, even in brackets or quotes. The same goes for a group, however many of its tags I gave, and whenever they were merged. A spelling with an emoji for letters, such as "Ⓜ️other", is a tag of its own.
3. I'm never shown a spoiler: not in a theme's tags, a book's description or a suggestion, and not as a theme's name, even if that's my own label. That holds whatever spaces, punctuation or emoji were typed in or around it or its mark, and under any name that it's merged with. README.md says what counts as one, and what needs its own mark.
4. Merges aside, one member's typing never hides other members' harmless tag.
5. Each update that a real search makes gives what the plain version gives, within 1/10,000 of the largest number in the row, before or after the update. Another 0.000000002 is allowed, since a weight under a billionth becomes zero.
6. When I ask for a book with less gloom and more adventure, every answer is another book that has more adventure, and less gloom unless mine had hardly any. It never has more gloom.
7. Rounding aside, a theme that "gloom" doesn't lead never counts as gloomier than one that it does, and likewise for every tag.
8. I'm never told to add a tag that the book already has, or a group that it has any tag of.
9. Any tag that I'm shown, typed back just as it's shown, is that same tag.
10. I'm never shown a profile for a book whose fit is under the bar.
11. Spoilers aside, the themes and shares are exactly what I'd get if members had typed each group's name, and had never given a tag of an ignored group. Undoing a merge or an ignore loses no vote.
12. A label changes nothing but a theme's name. It isn't a tag, so it's never listed or suggested as one, and requests don't take it.
13. One member's tags never outweigh a mood that thousands of members gave the same book.

## Other rules that a user would notice

### Spelling
- A tidy spelling is in lower case, with hyphens and underscores as spaces, and without punctuation at the ends. Members and books are compared exactly.
- A tag's body runs from its first to its last character that's neither a space nor punctuation. All that's outside it goes, except for one # or % straight after it ("c#"), and a round or square bracket whose partner is inside it ("(re)read").
- Punctuation is what Unicode calls so, along with ~ and its wide form ～. So "~cozy~" is "cozy", but "\<cozy>" isn't, since <, >, +, ` and emoji are symbols.
- A closing bracket's partner is the nearest open one of its kind, so "(1) fun)" and "1) fun" are two tags.
- A capital I is always i, and so is İ. So "KADIN" and "kadın" are two tags.
- Invisible characters are dropped. The exception is a joiner that may change a tag's looks: one between two emoji or two letters that have no case, as in Persian, or one that makes an Indic letter's final form.
- The emoji that can stand for letters or digits are ™, ℹ️, Ⓜ️, keycaps, and Japanese signs such as ㊙️. A tidy spelling keeps them, so "Angst™" is "angst™". Ⓜ is one of them however it's drawn, and its lower case ⓜ is a plain m.
- If both tags of a merge are blank, the refusal names the first.

### Spoilers
- "Spoiler free" and "wasp oiler" are hidden too, since their letters have "spoiler" in them.
- A digit is anything that Unicode calls a number, such as 〇. An accent or other mark counts only on a letter or digit. The Turkish ı counts as i, so a mark on "KADIN" also hides "kadın".
- A reading with no letters or digits left matches nothing, so marks on "💀" and "💀™" don't hide each other's tags. Marking a blank tag does nothing.
- A spoiler that's neither marked nor merged hides no other tag, or anyone could hide "cozy" from everybody. So a member's "spoiler: the dog dies" doesn't hide "the dog dies", and their "the dog dies™" doesn't hide "#TheDogDiesTM".
- Spoilers are removed before factoring, so they don't shape the themes. Asking for one, or for an ignored tag, fails just as asking for an unknown tag does.

### Themes and their names
- The themes' numbers can change when they're found again.
- A theme doesn't list a tag, or suggest it for its books, if it has only a trace of it. That's under 1% of the weight of the theme's leading tag, and also under 1% of what the tag has in another theme.
- A tag that counts for nothing on a book is still one of its tags, so it isn't suggested, and the book counts toward its `min_books`.
- A name of two tags mustn't read the same as an earlier name, as "sword" and "sorcery" would after a theme that's named by the one tag "sword & sorcery". Of two tags with the same weight, the earlier by spelling comes first.
- A label can't be seen if it has only white space, control characters, the blank Braille pattern, and what Unicode calls default ignorable. One that's all punctuation, such as "???", is a label like any other.
- Labels and names are compared character by character, so two that only look alike can both be used. A theme may take a name that a larger theme has just given up for its label.

### Profiles and requests
- A book's fit is taken to nine digits, so one that the themes fit exactly passes a bar of 1. It's never under 0. Even with a bar of 0, a book has no profile if the themes give it almost no weight.
- If no book reaches the bar, the themes are still found, and have no books.
- In rounding, spare points go to the themes that lost the most, and then to the larger theme.
- In a request, how much of a tag a book has is the sum, over the themes, of the book's share times the tag's. That's 100% only if both are wholly in the same theme. The change has to be at least 3 points, however many themes the tag is spread over. A book with 3% or less of an unwanted tag also passes, if that's no more than the starting book has.
- A request that no book meets, or that contradicts itself, has no answers.
- Of two books that are equally near, the more tagged comes first, and then the earlier by name.
