// Keeps track of which tags have been merged. All tags here are tidy spellings.

type Group { name: Text, tags: Set<Text> }

// A tag that isn't in any of these groups is a group of its own, and names it.
pub type Groups {
  // A group goes by a number, so that renaming it doesn't touch its tags.
  numbers: Map<Text, Int> = Map(),
  groups: Map<Int, Group> = Map(),
  next_number: Int = 0,
}
  claim every tag, number in @numbers { @groups.get(number) is some(group) and group.tags.has(tag) }
  claim every number, group in @groups {
    number < @next_number
      and group.tags.has(group.name)
      and every tag in group.tags { @numbers.get(tag) == number }
  }

pub fn Groups.new() -> Groups {
  claim every tag: Text { result.name_of(tag) == tag and not result.is_merged(tag) }

  Groups {}
}

// Returns the name of a tag's group.
pub fn Groups.name_of(self, tag: Str) -> Str {
  claim never panics
  claim @is_merged(tag) or result == tag

  number = @numbers.get(tag) else return tag
  @groups[number].name
}

// Lists the tags of a tag's group, including that one.
pub fn Groups.tags_with(self, tag: Str) -> List<Text> {
  claim every other: Text { result.has(other) == (@name_of(other) == @name_of(tag)) }

  number = @numbers.get(tag) else return [tag]
  @groups[number].tags.keys()
}

// Whether a tag's group has any other.
pub fn Groups.is_merged(self, tag: Str) -> Bool { @numbers.has(tag) }

pub fn Groups.merged_tags(self) -> List<Text> {
  claim every tag: Text { result.has(tag) == @is_merged(tag) }

  @numbers.keys()
}

// A name is one of its own group's tags, and only merged tags share one.
pub proof fn names_are_tags(groups: Groups) {
  claim every tag: Text { groups.name_of(groups.name_of(tag)) == groups.name_of(tag) }
  claim every tag: Text {
    groups.is_merged(groups.name_of(tag)) == groups.is_merged(tag)
  }
}

pub spec fn Groups.is_after_merging(self, before: Groups, tag: Text, into: Text) -> Bool {
  every other: Text {
    is_moved = before.name_of(other) == before.name_of(tag)
    @name_of(other) == before.name_of(if is_moved { into } else { other })
  }
}

pub spec fn Groups.is_after_separating(self, before: Groups, tag: Text) -> Bool {
  every other: Text {
    is_freed = other == tag or before.name_of(other) == tag
    @name_of(other) == if is_freed { other } else { before.name_of(other) }
  }
}

// Joins two tags' groups, under the second's name. If they're one already, nothing changes.
pub fn Groups.merge(edit self, tag: Str, into: Str) {
  claim @is_after_merging(old self, tag, into)

  name = copy @name_of(into)
  if @name_of(tag) == name { return }

  // The smaller group's tags move, or a long chain of merges would take quadratic time.
  first = @number_or_add(tag)
  second = @number_or_add(into)
  if @groups[first].tags.size < @groups[second].tags.size {
    @move_tags(first, second, name)
  } else {
    @move_tags(second, first, name)
  }
}

// Moves all of one group's tags to another, and gives that the name of either.
fn Groups.move_tags(edit self, source: Int, target: Int, name: Str) {
  proved require source != target and @groups.has(source) and @groups.has(target)
  proved require name == @groups[source].name or name == @groups[target].name
  claim every tag: Text {
    is_in_either = (old @numbers).get(tag) == source or (old @numbers).get(tag) == target
    @name_of(tag) == if is_in_either { name } else { (old self).name_of(tag) }
  }

  spec numbers = @numbers
  moved = @groups.swap_remove(source) else panic("it's a group's number")
  for each in moved.tags {
    invariant every tag: Text {
      @numbers.get(tag)
        == if moved.tags.has(tag) and not _rest.has(tag) { target } else { numbers.get(tag) }
    }

    @numbers[each] = target
  }

  @groups[target].tags.add_all(moved.tags)
  @groups[target].name = name
}

fn Groups.number_or_add(edit self, tag: Str) -> Int {
  claim @numbers.get(tag) == result
  claim every other: Text {
    other == tag or @numbers.get(other) == (old @numbers).get(other)
  }

  claim every other: Text { @name_of(other) == (old self).name_of(other) }

  if @numbers.get(tag) is some(number) { return number }
  number = @next_number
  @next_number += 1
  @numbers[tag] = number
  @groups[number] = Group { name: tag, tags: Set.of([copy tag]) }
  number
}

// Takes a tag out of its group. If the tag names the group, every tag is left alone.
pub fn Groups.separate(edit self, tag: Str) {
  claim @is_after_separating(old self, tag)

  number = @numbers.get(tag) else return
  if @groups[number].name == tag or @groups[number].tags.size == 2 {
    broken = @groups.swap_remove(number) else panic("it's a group's number")
    for each in broken.tags { @numbers.swap_remove(each) }
  } else {
    @groups[number].tags.swap_remove(tag)
    @numbers.swap_remove(tag)
  }
}
