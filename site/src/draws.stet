// Draws charts, opinions and coats for a house. Most draws make a poor puzzle, or none at all, so
// the directory says which one each house has. Any change here would change every house.
import random
import ./coats { Coat, Color, full_winters }
import ./family { Cousin, Family }
import ./households { Household, pick }
import ./streets { Address }
import ./wardrobe { cousin_count, youngest }

const largest_size = 15
const shop_colors: List<Color> = [:blue, :green, :yellow, :purple, :brown]

pub fn draw_family(address: Address, household: Household, draw: Int) -> Family {
  var rng = random.stream(address.key(), draw)
  sizes = draw_first_sizes(edit rng)

  // The red coat starts on one of the three eldest, or else in the attic.
  red_wearer: Int? = pick(edit rng, [some(0), some(0), some(1), some(2), none])
  [a, b, c, d, e] = List.filled_by(cousin_count, rank => {
    loves = if rank == youngest or rng.below(12) == 0 {
      Color.red
    } else {
      pick(edit rng, shop_colors)
    }

    color = if rank == red_wearer { Color.red } else { pick(edit rng, shop_colors) }
    Cousin {
      name: household.names[rank],
      sizes: draw_chart(edit rng, sizes[rank], address.street.years),
      loves,
      hates: draw_colors(edit rng, Color.all.filter(it => it != loves and it != color), 1),
      coat: Coat {
        color,
        size: max(2, sizes[rank] + pick(edit rng, [-1, 0, 0, 0, 1, 1, 1, 2])),
        winters: 1 + rng.below(full_winters),
      },
    }
  }) else panic("there are five cousins")

  attic = List.filled_by(1 + rng.below(2), hook => Coat {
    color: if hook == 0 and red_wearer is none { Color.red } else { pick(edit rng, shop_colors) },
    size: sizes[rng.below(3)] + rng.below(3),
    winters: rng.below(full_winters + 1),
  })

  Family {
    first_year: household.first_year,
    cousins: [a, b, c, d, e],
    attic,
    shop: draw_colors(edit rng, shop_colors, 2),
  }
}

// The eldest comes first, and is at most a size 13.
fn draw_first_sizes(edit rng: random.Rng) -> List<Int> {
  var size = 2 + rng.below(3), sizes: List<Int> = [size]
  while sizes.size < cousin_count {
    size = min(13, size + pick(edit rng, [0, 1, 1, 2, 2, 2, 3]))
    sizes.push(size)
  }

  sizes.reversed()
}

fn draw_chart(edit rng: random.Rng, first: Size, years: Int) -> List<Size> {
  var sizes: List<Size> = [first]
  for year in 1..years {
    sizes.push(min(largest_size, sizes[year - 1] + pick(edit rng, [0, 0, 0, 0, 1, 1, 1, 2])))
  }

  sizes
}

// Draws the fewest, or one more, and puts them in the usual order.
fn draw_colors(edit rng: random.Rng, colors: [Color], fewest: Size) -> List<Color> {
  count = fewest + rng.below(2)
  rng.sample(colors, count).sorted_by(color => Int(color))
}
