// The album: eight branches of the family, through which the red coat passes.
import ./coats { Coat, Color, Winters }
import ./family { Cousin, Family }
import ./looks { Look, look }
import ./scores { Challenge }
import ./streets { Address }
import ./wardrobe { cousin_count }

// `par` is the fewest purchases with which the story can be won. A neighbor's house is played as a
// chapter too, and only those have an `address`.
pub data Chapter {
  title: Text,
  blurb: Text,
  par: Size,
  wallpaper_hue: Int,
  looks: [Look; cousin_count],
  family: Family,
  address: Address? = none,
}

pub const chapters: List<Chapter> = [
  Chapter {
    title: "The Hartleys",
    blurb: "Pip has outgrown her coat, and she wants the red one. Try buying for the eldest.",
    par: 1,
    wallpaper_hue: 150,
    looks: [
      look(:pale, :chestnut, :braids),
      look(:fair, :dark, :parted, has_glasses: true),
      look(:pale, :ginger, :bob),
      look(:fair, :blond, :bunches),
      look(:pale, :chestnut, :topknot),
    ],
    family: Family {
      first_year: 1951,
      cousins: [
        cousin("Ada", [8, 9, 9], :blue, [:yellow], coat(:red, 8, 6)),
        cousin("Bert", [7, 7, 8], :brown, [:green], coat(:blue, 9, 5)),
        cousin("Cora", [6, 6, 8], :blue, [:purple], coat(:green, 7, 3)),
        cousin("Dot", [4, 4, 5], :green, [:red, :brown], coat(:yellow, 6, 4)),
        cousin("Pip", [3, 4, 6], :red, [:brown], coat(:green, 2, 2)),
      ],
      attic: [coat(:green, 11, 0), coat(:yellow, 10, 6)],
      shop: [:yellow, :brown],
    },
  },
  Chapter {
    title: "The Okafors",
    blurb: "There are two coats in the attic, and one more should be enough.",
    par: 1,
    wallpaper_hue: 42,
    looks: [
      look(:deep, :black, :braids),
      look(:deep, :black, :crop),
      look(:tan, :dark, :curls, has_glasses: true),
      look(:deep, :black, :crop),
      look(:deep, :black, :bunches),
    ],
    family: Family {
      first_year: 1958,
      cousins: [
        cousin("Ngozi", [8, 10, 10, 10], :blue, [:purple, :brown], coat(:red, 8, 4)),
        cousin("Emeka", [7, 7, 7, 8], :blue, [:red, :brown], coat(:purple, 8, 4)),
        cousin("Ify", [6, 6, 7, 7], :brown, [:blue, :yellow], coat(:brown, 5, 2)),
        cousin("Obi", [4, 5, 6, 7], :green, [:purple], coat(:blue, 6, 1)),
        cousin("Zuri", [3, 3, 3, 4], :red, [:purple], coat(:blue, 2, 3)),
      ],
      attic: [coat(:purple, 10, 1), coat(:yellow, 10, 5)],
      shop: [:blue, :purple],
    },
  },
  Chapter {
    title: "The Rossis",
    blurb: "Rosa loves red too. Once she has it on, she won't be quick to let it go.",
    par: 2,
    wallpaper_hue: 200,
    looks: [
      look(:olive, :dark, :bob),
      look(:olive, :black, :parted),
      look(:fair, :chestnut, :curls),
      look(:olive, :dark, :braids, has_glasses: true),
      look(:fair, :dark, :crop),
    ],
    family: Family {
      first_year: 1965,
      cousins: [
        cousin("Gina", [10, 11, 12, 13, 13], :yellow, [:green, :brown], coat(:red, 10, 5)),
        cousin("Marco", [8, 8, 8, 9, 9], :brown, [:green], coat(:blue, 9, 5)),
        cousin("Luca", [8, 8, 8, 9, 9], :green, [:brown], coat(:purple, 7, 4)),
        cousin("Rosa", [6, 7, 7, 7, 8], :red, [:yellow, :brown], coat(:blue, 6, 2)),
        cousin("Nino", [3, 3, 3, 4, 4], :red, [:purple], coat(:yellow, 2, 2)),
      ],
      attic: [coat(:blue, 10, 1), coat(:green, 11, 2)],
      shop: [:green, :purple, :brown],
    },
  },
  Chapter {
    title: "The Lindqvists",
    blurb: "Everyone is about to shoot up, and Tove is catching Elsa.",
    par: 3,
    wallpaper_hue: 28,
    looks: [
      look(:pale, :blond, :parted, has_glasses: true),
      look(:pale, :blond, :braids),
      look(:fair, :chestnut, :crop),
      look(:pale, :ginger, :bunches),
      look(:pale, :blond, :bob),
    ],
    family: Family {
      first_year: 1973,
      cousins: [
        cousin("Sven", [11, 13, 13, 13, 14, 15], :blue, [:green, :purple], coat(:red, 12, 6)),
        cousin("Britt", [9, 9, 9, 10, 11, 11], :green, [:brown], coat(:blue, 8, 3)),
        cousin("Nils", [6, 6, 6, 7, 8, 9], :blue, [:brown], coat(:purple, 6, 5)),
        cousin("Elsa", [3, 3, 3, 5, 5, 5], :brown, [:red], coat(:yellow, 4, 1)),
        cousin("Tove", [3, 3, 4, 6, 6, 7], :red, [:purple], coat(:yellow, 4, 6)),
      ],
      attic: [coat(:green, 9, 6)],
      shop: [:yellow, :purple],
    },
  },
  Chapter {
    title: "The Parks",
    blurb: "Theo will pass both Hana and Joon. Coats can be handed up, as well as down.",
    par: 2,
    wallpaper_hue: 335,
    looks: [
      look(:fair, :black, :topknot),
      look(:fair, :black, :parted, has_glasses: true),
      look(:olive, :dark, :bob),
      look(:fair, :chestnut, :curls),
      look(:fair, :black, :crop),
    ],
    family: Family {
      first_year: 1982,
      cousins: [
        cousin("Mina", [9, 9, 10, 11, 11, 11], :green, [:yellow, :purple], coat(:red, 11, 6)),
        cousin("Joon", [6, 7, 8, 8, 8, 9], :yellow, [:blue, :green], coat(:yellow, 7, 1)),
        cousin("Hana", [5, 5, 5, 6, 6, 6], :purple, [:red, :green], coat(:brown, 4, 5)),
        cousin("Theo", [4, 5, 6, 7, 9, 10], :blue, [:green, :purple], coat(:yellow, 6, 3)),
        cousin("Bo", [3, 3, 4, 5, 5, 5], :red, [:green], coat(:purple, 4, 6)),
      ],
      attic: [coat(:brown, 10, 5), coat(:yellow, 11, 2)],
      shop: [:blue, :green, :yellow],
    },
  },
  Chapter {
    title: "The Mehtas",
    blurb: "The red coat is in mothballs, and it's ten sizes too big for Mira.",
    par: 3,
    wallpaper_hue: 175,
    looks: [
      look(:tan, :black, :braids, has_glasses: true),
      look(:tan, :black, :parted),
      look(:olive, :dark, :curls),
      look(:tan, :black, :crop),
      look(:tan, :dark, :bunches),
    ],
    family: Family {
      first_year: 1991,
      cousins: [
        cousin("Asha", [11, 11, 11, 12, 13, 14, 14], :blue, [:yellow, :brown], coat(:green, 11, 5)),
        cousin("Ravi", [8, 8, 9, 10, 11, 12, 12], :blue, [:green, :purple], coat(:yellow, 8, 1)),
        cousin("Kiran", [6, 7, 8, 8, 8, 9, 9], :yellow, [:purple, :brown], coat(:green, 6, 5)),
        cousin("Dev", [4, 4, 4, 6, 8, 9, 9], :green, [:red], coat(:brown, 4, 4)),
        cousin("Mira", [3, 3, 4, 4, 5, 7, 9], :red, [:blue], coat(:purple, 2, 4)),
      ],
      attic: [coat(:red, 13, 6), coat(:yellow, 11, 6)],
      shop: [:purple, :brown],
    },
  },
  Chapter {
    title: "The Murphys",
    blurb: "Seven winters and two new coats. Keep the sewing box close.",
    par: 2,
    wallpaper_hue: 250,
    looks: [
      look(:pale, :ginger, :curls),
      look(:pale, :dark, :crop),
      look(:tan, :dark, :topknot, has_glasses: true),
      look(:pale, :ginger, :parted),
      look(:fair, :ginger, :bunches),
    ],
    family: Family {
      first_year: 2002,
      cousins: [
        cousin("Orla", [10, 11, 11, 11, 12, 13, 13], :blue, [:yellow], coat(:red, 12, 2)),
        cousin("Finn", [7, 7, 8, 9, 10, 10, 10], :brown, [:yellow, :purple], coat(:green, 8, 1)),
        cousin("Maeve", [7, 8, 8, 9, 10, 10, 11], :green, [:blue], coat(:purple, 6, 5)),
        cousin("Rory", [5, 5, 5, 6, 6, 8, 8], :green, [:yellow, :brown], coat(:blue, 6, 6)),
        cousin("Kit", [2, 2, 2, 3, 4, 4, 6], :red, [:brown], coat(:purple, 3, 6)),
      ],
      attic: [coat(:purple, 9, 6), coat(:blue, 10, 4)],
      shop: [:yellow, :brown],
    },
  },
  Chapter {
    title: "The Riveras",
    blurb: "Eight winters, and hardly a color that they can agree on.",
    par: 3,
    wallpaper_hue: 95,
    looks: [
      look(:tan, :dark, :topknot),
      look(:olive, :black, :curls),
      look(:olive, :chestnut, :braids),
      look(:tan, :black, :parted, has_glasses: true),
      look(:olive, :dark, :bob),
    ],
    family: Family {
      first_year: 2014,
      cousins: [
        cousin("Luz", [12, 12, 12, 13, 13, 13, 14, 14], :blue, [:green, :brown], coat(:red, 14, 6)),
        cousin(
          "Mateo",
          [9, 9, 9, 10, 10, 12, 12, 12],
          :purple,
          [:blue, :green],
          coat(:purple, 9, 4),
        ),
        cousin("Inés", [6, 7, 8, 9, 9, 9, 10, 11], :yellow, [:blue], coat(:yellow, 7, 5)),
        cousin("Teo", [5, 5, 5, 6, 6, 7, 7, 8], :blue, [:red], coat(:brown, 6, 2)),
        cousin("Sol", [3, 3, 4, 5, 6, 6, 6, 8], :red, [:yellow], coat(:brown, 2, 6)),
      ],
      attic: [coat(:green, 7, 6), coat(:brown, 12, 5)],
      shop: [:blue, :yellow],
    },
  },
]

fn cousin(name: Str, sizes: List<Size>, loves: Color, hates: List<Color>, coat: Coat) -> Cousin {
  Cousin { name, sizes, loves, hates, coat }
}

fn coat(color: Color, size: Int, winters: Winters) -> Coat { Coat { color, size, winters } }

// What the story is saved under. It isn't a position, so that the album can be reordered without
// losing anything, and houses may share a first year with anyone.
pub fn Chapter.key(self) -> Int { @address?.key() else @family.first_year }

pub fn Chapter.challenge(self) -> Challenge {
  claim result.key == @key() and result.par == @par

  Challenge { key: @key(), par: @par }
}

pub fn Chapter.title_in_sentence(self) -> Text { @title.replace("The ", "the ") }
