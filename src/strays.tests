type Small = Int where 0 <= it <= 2

data Spot { screen: Small, task: Small }

fn Spot.place(self) -> Place {
  Place { screen: "s{@screen}", task: if @task == 0 { none } else { "t{@task}" } }
}

type Step = add(Spot, others: List<Spot>) | remove(Spot) | finish(Spot, steps: List<Spot>)

test "the index finds what a search of every stray would" (steps: List<Step>) {
  var strays = Strays(), plain = List<Stray>()
  for step in steps {
    match step {
      :add(spot, others) => {
        place = spot.place()
        if plain.any(stray => stray.visit.place == place) { continue }
        stray = Stray {
          visit: Visit { place },
          companions: others.map(other => other.place()) + [place],
        }

        strays.add(stray)
        plain.push(stray)
      }
      :remove(spot) => {
        _ = strays.remove(spot.place())
        plain.retain(stray => stray.visit.place != spot.place())
      }
      :finish(spot, spots) => {
        places = spots.map(other => other.place())
        strays.finish(spot.place(), places)
        plain.retain(stray => not stray.is_finished_by(spot.place(), places))
      }
    }
  }

  expect Set.of(strays.remove_all().map(visit => visit.place))
    == Set.of(plain.map(stray => stray.visit.place))
}

test "a line with no task finds the stray that has none before a later one that has" {
  var strays = Strays()
  for place in [Place { screen: "form" }, Place { screen: "form", task: "7" }] {
    strays.add(Stray { visit: Visit { place }, companions: [place] })
  }

  expect strays.remove_mentioned(Place { screen: "form" })?.place == Place { screen: "form" }
  expect strays.remove_mentioned(Place { screen: "form" })?.place.task == "7"
}
