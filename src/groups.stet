// Keeps track of which tags have been merged. All tags here are tidy spellings.

type Group { name: Text, tags: Set<Text> }

// A tag that isn't in any of these groups is a group of its own, and names it.
pub type Groups {
  // A group goes by a number, so that renaming it doesn't touch its tags.
  numbers: Map<Text, Int> = Map(),
  groups: Map<Int, Group> = Map(),
  next_number: Int = 0,
}

pub fn Groups.new() -> Groups { Groups {} }

// Returns the name of a tag's group.
pub fn Groups.name_of(self, tag: Str) -> Str {
  number = @numbers.get(tag) else return tag
  @groups[number].name
}

// Lists the tags of a tag's group, including that one.
pub fn Groups.tags_with(self, tag: Str) -> List<Text> {
  number = @numbers.get(tag) else return [tag]
  @groups[number].tags.keys()
}

// Whether a tag's group has any other.
pub fn Groups.is_merged(self, tag: Str) -> Bool { @numbers.has(tag) }

pub fn Groups.merged_tags(self) -> List<Text> { @numbers.keys() }

// Joins two tags' groups, under the second's name. Returns false if they were one group already.
pub fn Groups.merge(edit self, tag: Str, into: Str) -> ignorable Bool {
  name = copy @name_of(into)
  if @name_of(tag) == name { return false }

  // The smaller group's tags move, or a long chain of merges would take quadratic time.
  first = @number_or_add(tag)
  second = @number_or_add(into)
  is_first_smaller = @groups[first].tags.size < @groups[second].tags.size
  (smaller, larger) = if is_first_smaller { (first, second) } else { (second, first) }
  moved = @groups.swap_remove(smaller) else panic("it's a group's number")
  for each in moved.tags { @numbers[each] = larger }
  @groups[larger].tags.add_all(moved.tags)
  @groups[larger].name = name
  true
}

fn Groups.number_or_add(edit self, tag: Str) -> Int {
  if @numbers.get(tag) is some(number) { return number }
  number = @next_number
  @next_number += 1
  @numbers[tag] = number
  @groups[number] = Group { name: tag, tags: Set.of([copy tag]) }
  number
}

// Takes a tag out of its group. If the tag names the group, every tag is left alone.
pub fn Groups.separate(edit self, tag: Str) {
  number = @numbers.get(tag) else return
  if @groups[number].name == tag or @groups[number].tags.size == 2 {
    broken = @groups.swap_remove(number) else panic("it's a group's number")
    for each in broken.tags { @numbers.swap_remove(each) }
  } else {
    @groups[number].tags.swap_remove(tag)
    @numbers.swap_remove(tag)
  }
}
