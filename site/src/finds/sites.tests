import ../geology/chain { each_island, volcanoes }
import ../geology/island { Island }
import ../geology/relief { Relief }
import ../voyage/voyage { Voyage }
import ./search { directions, viewpoint }

test "a terrace is four or more level columns of dead reef, below the light" {
  depths = [30, 30, 30, 30, 90, 90, 90, 140, 200, 201, 202, 203, 204, 400, 400, 400, 400]
  var side =
    depths.map(depth => Sounding { ground: -depth * meter, rock: -999 * meter, cover: :dead_coral })
  expect terraces(side) == [10, 15]
  side[14].cover = :basalt
  expect terraces(side) == [10]
}

test "of two living corals that are as high, the inner one is the crest" {
  var side = [5, 1, 30, 1].map(depth => Sounding {
    ground: -depth * meter,
    rock: -300 * meter,
    cover: :living_coral,
  })

  side[2].cover = :sand
  expect living_crest(side) == 1
}

test "following the hints leads to every site, and so does its viewpoint" {
  number = each_island()
  survey = Island(volcanoes[number]).today()
  relief = Relief(survey)
  sites = sites_of(number, survey)
  expect sites.size == [1, 3, 2, 2, 3, 2, 1][number]
  var voyage = Voyage(number)
  for site in sites + sites.reversed() {
    for _ in 0..12 {
      for way in directions(site, voyage.pose) {
        match way {
          "circle left" => voyage.circle(30.0)
          "circle right" => voyage.circle(-30.0)
          "dive" => voyage.dive()
          else => voyage.rise()
        }
      }

      for _ in 0..300 { voyage.advance(0.05, relief) }
    }

    expect directions(site, voyage.pose) == []
    voyage.set_course(viewpoint(site))
    for _ in 0..300 { voyage.advance(0.05, relief) }
    expect directions(site, voyage.pose) == []
  }
}
