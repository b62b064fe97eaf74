type Small = Int where 0 <= it <= 9

test "a roster has the same members as a set" (steps: List<(Small, Bool)>) {
  var roster = Roster.new(), set = Set<Size>()
  for (number, is_added) in steps {
    roster.make_room_for(number)
    if is_added {
      roster.add(number)
      set.add(number)
    } else {
      roster.remove(number)
      set.swap_remove(number)
    }

    expect roster.members().sorted() == set.keys().sorted()
  }
}

test "members are listed in the order that they were added" {
  var roster = Roster.new()
  roster.make_room_for(7)
  for number in [3, 7, 0] { roster.add(number) }
  expect roster.members() == [3, 7, 0]
}
