// The shape of the river, and the length of a walk.
import ./helpers { river_of }

test "every site drains to the mouth, and is found by its label" (seed: u32) {
  river = river_of(seed)
  for id, site in river.sites {
    course = river.course(id)
    expect course.first() == id and course.last() == mouth
    expect course.size == site.distance + 1 and site.distance <= max_distance
    expect river.find(site.label()) == id and river.find(site.label().lower_ascii()) == id
  }

  expect river.find("A0") is none and river.find("") is none
}

test "the river forks seven times, and never three ways" (seed: u32) {
  river = river_of(seed)
  expect river.ids().count(id => river.above(id).size == 2) == 7
  expect river.ids().all(id => river.above(id).size <= 2)
}

test "a walk is as long as stepping down from the higher end until the two meet" (seed: u32) {
  river = river_of(seed)
  for from in river.ids() {
    for to in river.ids() {
      var higher = from, lower = to, steps = 0
      while higher != lower {
        if river.sites[higher].distance < river.sites[lower].distance {
          swap(edit higher, edit lower)
        }

        higher = river.sites[higher].below else panic("only the mouth has nothing below it")
        steps += 1
      }

      expect river.steps_between(from, to) == steps
    }
  }
}
