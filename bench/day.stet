// Times a large community's day, using the package as any caller would. It reads the taggings that
// bench/make_day.stet prints. It logs the times and prints a hash of each kind of answer, so two
// builds that agree print the same, which test/day.sh relies on. A second argument sets `min_fit`.

import fnv
import io
import moods { Moods, Options, Profile, Request, Tally }
import streams
import /communities/crowd { Crowd, title, typed }
import ./timing { timed }

fn main() -> u8 {
  (divisor, options) = read_arguments(Env.args().map(arg => "{arg}")) else {
    Log.line("usage: day DIVISOR [MIN_FIT] < TAGGINGS")
    return 2
  }

  day = Crowd.of(divisor)
  var tally = Tally()
  timed("read and add", () => add_taggings(edit tally))
  found = timed("mark and find", () => {
    for mark in 0..500 / divisor { tally.mark_spoiler(typed(100 * mark + 99, mark % 4)) }
    Moods.find(tally, options)
  })

  Console.print("{tally.size()} counted, {found.tags.size} tags, {found.fit}")
  ask("themes", 1, _ => fnv.hash_64("{found.themes()}"))
  ask("describe", day.books, book => fnv.hash_64(found.describe(title(book))))

  requests = 5000 / divisor
  books = List.filled_by(requests, at => title(at * (day.books / requests)))
  ask("browse", requests, at => {
    (more, less) = (typed(at % 97, at % 4), typed(at % 89, 0))
    hash_of(found.browse(Request { like: books[at], more: [more], less: [less] }))
  })

  ask("nearest", requests, at => hash_of(found.nearest(found.shares(books[at]) else return 0)))
  ask("suggest", requests, at => fnv.hash_64("{found.suggest_tags(books[at])}"))
  0
}

fn read_arguments(words: [Text]) -> (Int, Options)? {
  options = Options { themes: 24 }
  match words {
    [divisor] => (try divisor.to_int(), options)
    [divisor, min_fit] =>
      (try divisor.to_int(), Options { ..options, min_fit: try min_fit.to_float() })
    else => none
  }
}

fn add_taggings(edit tally: Tally) {
  var lines = streams.LineReader.new_batching(1 << 16, 1 << 16)
  while lines.next(() => io.read_stdin_chunk()) {
    for line in (lines.line().utf8() else panic("make_day prints UTF-8")).split('\n') {
      (member, some(rest)) = line.cut('\t') else panic("a line has a book")
      (book, some(tag)) = rest.cut('\t') else panic("a line has a tag")
      tally.add(member, book, tag)
    }
  }
}

// Times `count` questions. `answer` returns a hash of the answer to one of them.
fn ask(label: Str, count: Int, answer: fn(Int) -> u64 fails moods.Problem) {
  var hash = u64(0), refused = 0
  timed(label, () => {
    for at in 0..count {
      answered = answer(at) catch _ {
        refused += 1
        continue
      }

      hash = hash *% 31 +% answered
    }
  })

  Console.print("{label}: {hash.hex(16)}, {refused} refused")
}

fn hash_of(profiles: [Profile]) -> u64 {
  var hash = u64(0)
  for profile in profiles {
    hash = hash *% 31 +% fnv.hash_64(profile.book)
    for percent in profile.shares.percents { hash = hash *% 101 +% u64(percent) }
  }

  hash
}
