// There are only 2,997 houses, so these check them all.
import codec
import sha256
import ./coats { Color }
import ./draws { expect_sound }
import ./game { Game }
import ./search { fewest_purchases, legal_moves }
import ./solver { cheapest_win, purchases_in }
import ./streets { Street }

fn houses_on(street: Street) -> List<Chapter> {
  List.filled_by(999, at => house_at(Address { street, number: at + 1 }))
}

// The solver is proved to find a cheapest win, and to find none only if there's none.
fn expect_to_suit(street: Street, house: Chapter) {
  family = house.family
  expect_sound(family)
  plan = cheapest_win(family, Game(family)) else panic("{house.address?.label() else ""} is lost")
  expect purchases_in(plan) == house.par

  // With the last two years cut off the charts, there's no way to win.
  var cut_short = copy family
  for edit cousin in cut_short.cousins { cousin.sizes.truncate(family.years() - 2) }
  expect cheapest_win(cut_short, Game(cut_short)) is none

  warm = legal_moves(family, Game(family)).filter(((_, next)) => next.ending != :someone_cold)
  winning = warm.count(((_, next)) => cheapest_win(family, next) is not none)
  match street {
    :easy => expect family.years() == 4 and house.par is 1 | 2 and winning * 2 >= warm.size
    :middle => expect family.years() == 5 and house.par is 2 | 3 and winning * 2 < warm.size
    :steep => expect family.years() == 6 and house.par is 2..=4 and winning * 4 <= warm.size
  }
}

test "every house can be won at par and no lower, not early, and is as hard as its street" {
  set_time_limit(10m)
  street = Street.all[each(0..3)]
  first = 111 * each(0..9) + 1
  for number in first..first + 111 { expect_to_suit(street, house_at(Address { street, number })) }
}

test "a search with no shortcuts finds the same par" {
  set_time_limit(2m)
  house = house_at(Address { street: Street.all[each(0..3)], number: each(1, 500, 999) })
  expect fewest_purchases(house.family, Game(house.family)) == house.par
}

test "no two houses have the same puzzle, even with other names or colors" {
  set_time_limit(2m)
  puzzles = Street.all.flat_map(street => houses_on(street)).map(house => {
    charts = house.family.cousins.map(it => it.sizes)
    (charts, house.family.wardrobe().coats.map(it => (it.size, it.winters)))
  })

  expect directory.size == 2997 and Set.of(puzzles).size == 2997
}

test "on each street the pars, charts, opinions, attics, shops and the red coat's place all vary" {
  set_time_limit(2m)
  street = Street.all[each(0..3)]
  houses = houses_on(street)
  families = houses.map(it => it.family)
  expect Set.of(houses.map(it => it.par)).size == if street == :steep { 3 } else { 2 }
  expect Set.of(families.map(it => it.cousins.map(cousin => cousin.sizes))).size > 900
  expect Set.of(families.map(it => it.cousins.map(cousin => (cousin.loves, cousin.hates)))).size
    > 900
  expect Set.of(families.map(it => it.attic.map(coat => (coat.color, coat.size)))).size > 200
  expect Set.of(families.map(it => it.shop)).size == 20

  // The coat after the five that are worn is the attic's first.
  places = families.map(it => it.wardrobe().coats.find_where(coat => coat.color == :red))
  expect [0, 1, 2, 5].all(place => places.count(it => it == place) >= 50)
}

// People have links to these houses, and saved moves that only make sense in them. If this fails,
// mend the code that draws them, and not the fingerprint.
test "every address has the family that it always had" {
  set_time_limit(2m)
  var all = ""
  for street in Street.all {
    for house in houses_on(street) {
      family = house.family
      all.add(
        "{house.title} {family.first_year} {house.par} {house.wallpaper_hue} {spelled(family.shop)}"
      )
      for rank, cousin in family.cousins {
        look = house.looks[rank]
        all.add(
          " {cousin.name} {look.skin.name} {look.hair.name} {look.cut.name} {look.has_glasses}"
        )
        all.add(" {cousin.loves.name} {spelled(cousin.hates)}")
        for size in cousin.sizes { all.add(" {size}") }
      }

      for coat in family.wardrobe().coats {
        all.add(" {coat.color.name} {coat.size} {coat.winters}")
      }
    }
  }

  expect codec.hex(sha256.sha256(all))
    == "48d1f3df5ba3e9a5be6d73f74926684708437e2c72e190bfd3c52e9234f50dc0"
}

fn spelled(colors: [Color]) -> Text { colors.map(it => it.name).join("+") }
