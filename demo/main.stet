// Finds the themes on a small shelf. Give it a title and some wishes to browse from another book:
//
//     demo "Gone Girl" less dark more cozy

import moods { Moods, Options, Request, Tally }

// Each line has a title, and then the tags that each member gave it.
const shelves: [u8] = embed "shelves.txt"

fn main() -> u8 {
  request = read_request(Env.args().map(arg => "{arg}")) else {
    Log.line("usage: demo [TITLE [more TAG | less TAG]...]")
    return 2
  }

  found = Moods.find(read_shelves(), Options { themes: 5 })
  answers = found.browse(request)

  for theme in found.themes(tag_count: 5, book_count: 3) {
    Console.print(theme.tags.map(each => each.tag).join(", "))
    Console.print("  {theme.books.map(each => each.book).join("; ")}")
  }

  Console.print("\n{request.like}: {found.describe(request.like)}")
  suggested = found.suggest_tags(request.like, 3).map(each => each.tag)
  Console.print("  Is it also: {suggested.join(", ")}?")

  wishes = request.less.map(tag => ", less {tag}") + request.more.map(tag => ", more {tag}")
  Console.print("\nLike {request.like}{wishes.join("")}:")
  for answer in answers {
    Console.print("  {answer.book}: {found.describe(answer.book)}")
  }

  if answers.is_empty() { Console.print("  No book on this shelf is.") }
  0
}

fn read_shelves() -> Tally {
  var tally = Tally()
  for line in shelves.utf8_lossy().lines() {
    columns = line.split('|').list()
    for member, tags in columns[1..] {
      for tag in tags.split(',') { tally.add("member {member}", columns[0].trim(), tag) }
    }
  }

  tally.mark_spoiler("the dog dies")
  tally.mark_spoiler("unreliable narrator")

  // Without these, "cosy" would be a tag of its own, and the unread books would take a theme.
  tally.merge("cosy", "cozy")
  tally.merge("tbr", "to read")
  tally.ignore("to read")

  tally.label("gloom", "Tearjerkers")
  tally
}

fn read_request(words: [Text]) -> Request? {
  like = words.first()
    else return Request { like: "The Road", less: ["gloom"], more: ["adventure"], count: 3 }
  var request = Request { like, count: 3 }
  for wish in words[1..].chunks(2) {
    match wish {
      ["more", tag] => request.more.push(tag)
      ["less", tag] => request.less.push(tag)
      else => return none
    }
  }

  request
}
