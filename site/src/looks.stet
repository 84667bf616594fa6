// What the cousins look like. None of this bears on the rules.

pub table Skin | fill: Literal {
  pale         | "#f8d9c0"
  fair         | "#efc29f"
  olive        | "#d9a476"
  tan          | "#b97d52"
  deep         | "#8a5636"
}

pub table Hair | fill: Literal {
  black        | "#2a2024"
  dark         | "#4a3026"
  chestnut     | "#7d4a2a"
  ginger       | "#c7622b"
  blond        | "#e3bb62"
}

pub type Cut = crop | parted | curls | bob | braids | bunches | topknot

pub data Look { skin: Skin, hair: Hair, cut: Cut, has_glasses: Bool }

pub fn look(skin: Skin, hair: Hair, cut: Cut, has_glasses: Bool = false) -> Look {
  Look { skin, hair, cut, has_glasses }
}
