type Tenure = owned | rented
type Household = Group<Tenure, Int>  // A member is just an age.
type Total = Target<Tenure, Int>

// These are the README's A, B, C and D.
fn survey() -> List<Household> {
  [
    Group { shared: :owned, members: [78] },
    Group { shared: :owned, members: [41, 39, 9, 6] },
    Group { shared: :rented, members: [24] },
    Group { shared: :rented, members: [33, 3] },
  ]
}

fn is_rented(home: Household) -> Bool { home.shared == :rented }
fn has_size(home: Household, size: Int) -> Bool { home.members.size == size }
fn is_aged(age: Int, from: Int, to: Int) -> Bool { from <= age <= to }

fn rented(total: Size) -> Total { Target { name: "rented", total, counts: :groups(is_rented) } }

fn children(total: Size) -> Total {
  Target { name: "children", total, counts: :members(is_aged(_, 0, 17)) }
}

// No example matches these two.
fn very_old(total: Size) -> Total {
  Target { name: "aged 90 or more", total, counts: :members(is_aged(_, 90, 200)) }
}

fn homes_of_five(total: Size) -> Total {
  Target { name: "homes of five", total, counts: :groups(has_size(_, 5)) }
}

fn zone(name: Str, size: Size, take targets: List<Total> = []) -> Zone<Tenure, Int> {
  Zone { name, size, targets }
}

fn area(name: Str, take zones: List<Int>, take targets: List<Total> = []) -> Area<Tenure, Int> {
  Area { name, zones, targets }
}

fn unmatched_in(level: Level, index: Size, name: Str, at: Size, target: Str) -> UnmatchedIn {
  UnmatchedIn { level, index, name, target: Unmatched { index: at, name: target } }
}

fn refusal_of(
  examples: [Household],
  zones: [Zone<Tenure, Int>],
  areas: [Area<Tenure, Int>],
) -> TownRefusal? {
  check_town(examples, zones, areas) catch refusal { return refusal }
  none
}

test "unmatched targets are refused first, and then a zone that doesn't exist" {
  south = zone("South", 10, [very_old(0)])
  expect refusal_of(
    survey(),
    [zone("North", 10, [rented(3), very_old(2)]), south],
    [area("Town", [0, 7, 2], [homes_of_five(1)])],
  )
    == TownRefusal.unmatched([
      unmatched_in(:zone, 0, "North", 1, "aged 90 or more"),
      unmatched_in(:area, 0, "Town", 0, "homes of five"),
    ])

  expect refusal_of(survey(), [zone("North", 10, [rented(3)]), south], [area("Town", [0, 7, 2])])
    == TownRefusal.unknown_zone(UnknownZone { index: 0, name: "Town", zone: 7 })
}

test "every unmatched target is listed in order, even where names repeat or nothing is counted" {
  zones = [
    zone("Z", 1),
    zone("Z", 0, [very_old(1), rented(1), very_old(1)]),
    zone("Z", 1, [very_old(1)]),
  ]
  areas = [area("A", [], [homes_of_five(1)]), area("A", [0], [very_old(0), very_old(4)])]
  expect refusal_of(survey(), zones, areas) == TownRefusal.unmatched([
    unmatched_in(:zone, 1, "Z", 0, "aged 90 or more"),
    unmatched_in(:zone, 1, "Z", 2, "aged 90 or more"),
    unmatched_in(:zone, 2, "Z", 0, "aged 90 or more"),
    unmatched_in(:area, 0, "A", 0, "homes of five"),
    unmatched_in(:area, 1, "A", 1, "aged 90 or more"),
  ])
}

test "the first bad number of the first such area is given, ahead of having no examples" {
  bad = each(2, -1, Int.max_value(), Int.min_value())
  areas = [area("Good", [1, 0, 1]), area("Bad", [1, bad, 3]), area("Worse", [9])]
  expect refusal_of([], [zone("X", 1), zone("Y", 1)], areas)
    == TownRefusal.unknown_zone(UnknownZone { index: 1, name: "Bad", zone: bad })
}

test "with no examples, only empty zones can be made" {
  expect refusal_of([], [], []) is none
  expect refusal_of([], [zone("X", 0, [rented(0)])], [area("Town", [0], [children(0)])]) is none
  expect refusal_of([], [zone("X", 0), zone("Y", 1)], []) == TownRefusal.no_examples
  expect refusal_of([], [zone("X", each(0, 1), [rented(1)])], [])
    == TownRefusal.unmatched([unmatched_in(:zone, 0, "X", 0, "rented")])
}

test "a town's refusal says what's wrong, and where" {
  unmatched = TownRefusal.unmatched([
    unmatched_in(:zone, 0, "North", 1, "farms"),
    unmatched_in(:area, 2, "Town", 0, "twins"),
  ])
  expect "{unmatched}"
    == `no example matches target 1 "farms" of zone 0 "North", target 0 "twins" of area 2 "Town"`
  expect "{TownRefusal.unknown_zone(UnknownZone { index: 2, name: "Town", zone: 7 })}"
    == `area 2 "Town" lists zone 7, which doesn't exist`
  expect "{TownRefusal.no_examples}" == "there are no examples to copy"
}
