import ../geology/chain { IslandNumber, each_island, volcanoes }
import ./sites { sites_of }

fn stories(number: IslandNumber) -> List<Text> {
  island = Island(volcanoes[number])
  sites_of(number, island.today()).map(site => story(site, island))
}

// In step 7 the summit is at 1,300 − 23 × 60 = −80 m, and the sea is at −105 × 78% = −82 m.
expect stories(0)[0].contains("broke the surface, 230,000 years ago.")

// By step 43 it had sunk 900 × 13 / 63 + 1.3 × 13 = 203 of its 569 m, and the sea was at −35 × 85%.
test "a terrace's story adds up to its depth of 397 m" {
  expect stories(1)[2].contains("grew 470,000 years ago, and came within 1 m of the surface.")
  expect stories(1)[2].contains("has sunk 366 m and the sea has risen 30 m")
}

test "a lagoon's story gives the limestone between its floor and the rock" {
  island = Island(volcanoes[4])
  site = sites_of(4, island.today())[1]
  sounding = island.today().sides[site.spot.side][site.spot.column]
  expect story(site, island)
    .contains("under {meters(sounding.ground - sounding.rock)} of limestone")
}

test "a find is said to be alive, or too dark for coral, only if it is" {
  number = each_island()
  island = Island(volcanoes[number])
  survey = island.today()
  for site in sites_of(number, survey) {
    sounding = survey.sides[site.spot.side][site.spot.column]
    told = story(site, island)
    expect told.contains("is alive") == (sounding.cover == :living_coral)
    expect told.contains("sand settles") == (sounding.cover == :sand)
    expect told.contains("too dark") == (sounding.cover == :dead_coral)
    if told.contains("too dark") { expect sounding.ground < -5000 }
  }
}
