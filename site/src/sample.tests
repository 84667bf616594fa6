// A small family whose moves can be worked out by hand.
import ./coats { Coat, Color }
import ./family { Cousin, Family }

pub fn coat(color: Color, size: Int, winters: coats.Winters) -> Coat {
  Coat { color, size, winters }
}

pub fn sample() -> Family {
  Family {
    first_year: 1950,
    cousins: [
      Cousin {
        name: "Ann",
        sizes: [9, 9, 10],
        loves: :green,
        hates: [:brown],
        coat: coat(:red, 8, 3),
      },
      Cousin { name: "Ben", sizes: [7, 7, 8], loves: :brown, hates: [], coat: coat(:blue, 7, 6) },
      Cousin {
        name: "Cat",
        sizes: [6, 6, 7],
        loves: :brown,
        hates: [:red],
        coat: coat(:yellow, 6, 3),
      },
      Cousin {
        name: "Dan",
        sizes: [5, 5, 6],
        loves: :brown,
        hates: [:red],
        coat: coat(:purple, 5, 3),
      },
      Cousin { name: "Eve", sizes: [3, 4, 6], loves: :red, hates: [], coat: coat(:green, 3, 2) },
    ],
    attic: [coat(:brown, 7, 2), coat(:blue, 10, 0)],
    shop: [:blue, :brown],
  }
}
