// Who lives at an address: their names and their looks. None of this bears on the puzzle.
import random
import ./looks { Cut, Hair, Look, Skin }
import ./streets { Address }
import ./wardrobe { cousin_count }

pub data Household {
  surname: Text,
  first_year: Int,
  wallpaper_hue: Int,
  names: List<Text>,
  looks: [Look; cousin_count],
}

// Changing these lists, or the order of the draws, would give every address another family.
const surnames: List<Text> = words(
  "Abbotts Adeyemis Alis Andersons Bakers Banerjees Bauers Bianchis Brennans Castillos Chens "
    + "Cohens Costas Dawsons Demirs Diallos Duvals Eriksens Farahs Fischers Fontaines Garcias "
    + "Guptas Haddads Hansens Horvaths Ibrahims Itos Ivanovs Jansens Kellys Khans Kims Kowalskis "
    + "Larkins Lims Lunas Marinos Mensahs Millers Morenos Mwangis Nguyens Novaks Olsens Ortegas "
    + "Patels Petrovs Quinns Rahmans Reids Romeros Satos Silvas Singhs Tanakas Taylors Trans "
    + "Vegas Walkers Webers Wongs Yamadas Zhangs"
)

// Each is short enough for a button on a phone.
const long_haired_names: List<Text> = words(
  "Aiko Alma Amara Anya Bea Carla Cleo Dara Edie Elif Esme Eva Faye Fern Freya Gwen Hazel Ida Iris "
    + "Ivy Jade June Kira Lara Leila Lena Lila Lucy Mabel Maya Mei Nadia Nell Nia Nora Olga Opal "
    + "Petra Priya Rita Ruby Sana Sofia Tess Uma Vera Yara Zoe"
)

const short_haired_names: List<Text> = words(
  "Abe Ali Amir Arlo Axel Ben Bruno Cal Cyrus Dan Diego Eli Emil Ezra Felix Gus Hank Hugo Idris "
    + "Ivan Jack Jin Jonas Kai Ken Kofi Lars Leo Max Milo Nate Ned Noah Omar Oscar Otto Pablo Raj "
    + "Ray Sam Seth Tariq Toby Tom Umar Vic Wes Yusuf"
)

fn words(text: Str) -> List<Text> { text.split(' ').list().map(it => Text(it)) }

pub fn Household.at(address: Address) -> Household {
  var rng = random.new(address.key())
  surname = pick(edit rng, surnames)
  first_year = 1920 + rng.below(100)
  wallpaper_hue = rng.below(360)

  // Cousins take after each other, but no two have the same haircut.
  shade = rng.below(Skin.all.size - 1)
  cuts = rng.sample(Cut.all, cousin_count)
  [a, b, c, d, e] = cuts.map(cut => draw_look(edit rng, shade, cut)) else panic("too few haircuts")

  long_haired = rng.sample(long_haired_names, cousin_count)
  short_haired = rng.sample(short_haired_names, cousin_count)
  names = List.filled_by(cousin_count, rank => {
    if cuts[rank] is :crop | :parted | :curls { short_haired[rank] } else { long_haired[rank] }
  })

  Household { surname, first_year, wallpaper_hue, names, looks: [a, b, c, d, e] }
}

pub fn Household.title(self) -> Text { "The {@surname}" }

fn draw_look(edit rng: random.Rng, shade: Int, cut: Cut) -> Look {
  skin = Skin.all[shade + rng.below(2)]
  hair = pick(edit rng, if skin is :pale | :fair { Hair.all[..] } else { Hair.all[..3] })
  Look { skin, hair, cut, has_glasses: rng.below(5) == 0 }
}

// This is built on `below`, which gives the same numbers in every release of Stet.
pub fn pick<T: Copy>(edit rng: random.Rng, items: [T]) -> T { items[rng.below(items.size)] }
