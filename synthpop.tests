type Tenure = owned | rented
type Household = Group<Tenure, u8>  // A member is just an age.
type Total = Target<Tenure, u8>

fn household(tenure: Tenure, take ages: List<u8>) -> Household {
  Group { shared: tenure, members: ages }
}

fn has_tenure(home: Household, tenure: Tenure) -> Bool { home.shared == tenure }
fn is_aged(age: u8, from: u8, to: u8) -> Bool { from <= age <= to }

fn renters(total: Size) -> Total {
  Target { name: "renters", total, counts: :groups(has_tenure(_, :rented)) }
}

fn children(total: Size) -> Total {
  Target { name: "children", total, counts: :members(is_aged(_, 0, 17)) }
}

test "a group counts once, and each of its members counts" {
  homes = [household(:rented, [30, 4, 6]), household(:owned, [50, 17, 18]), household(:rented, [])]
  expect measure(homes, [renters(5), children(1)]) == [
    Gap { name: "renters", total: 5, count: 2, gap: -3 },
    Gap { name: "children", total: 1, count: 3, gap: 2 },
  ]
}

test "with no groups, the whole total is missing" {
  expect measure(List<Household>(), [children(7)]).map(each => each.gap) == [-7]
}
