// Coats, and what a child thinks of one. Nothing here knows about the other children.
import json { Json }

// A coat that's new, or has just been patched, lasts this many winters. Five cousins wear out five
// winters of coat each year, so with fewer than five no family could keep up.
pub const full_winters = 6

// A child will put up with a coat that's this many sizes too big, and no more.
pub const max_room = 2

pub type Winters = Int where 0 <= it <= full_winters

// Only Grandmother's coat is red.
pub type Color = red | blue | green | yellow | purple | brown

pub Color is Json

pub data Coat { color: Color, size: Int, winters: Winters, patches: Int = 0 }

pub fn Coat.washed(self) -> Coat {
  claim result.size == @size - 1 and result == Coat { ..self, size: result.size }

  Coat { ..self, size: @size - 1 }
}

pub fn Coat.patched(self) -> Coat {
  Coat { ..self, winters: full_winters, patches: @patches + 1 }
}

pub fn Coat.after_winter(self) -> Coat { Coat { ..self, winters: max(0, @winters - 1) } }

// A cousin in one particular year.
pub data Child { size: Size, loves: Color, hates: List<Color> }

// Why a child turns a coat down.
pub type Objection = too_small | too_big | has_holes | hates_color | keeps_favorite

// How many sizes too big the coat is. The less room, the closer the fit.
pub fn Child.room_in(self, coat: Coat) -> Int { coat.size - @size }

pub fn Child.is_warm_in(self, coat: Coat) -> Bool { coat.size >= @size and coat.winters > 0 }

// Returns none if the child would change out of `worn` and into `offered`.
pub fn Child.objection(self, offered: Coat, worn: Coat) -> Objection? {
  spec fits = @size <= offered.size <= @size + 2
  spec has_warm_favorite = worn.color == @loves and worn.size >= @size and worn.winters > 0
  claim (result is none)
    == (fits and offered.winters > 0 and not @hates.has(offered.color) and not has_warm_favorite)

  // The reason that's given is a true one.
  claim if result is some(reason) {
    match reason {
      :too_small => offered.size < @size
      :too_big => offered.size > @size + 2
      :has_holes => offered.winters == 0
      :hates_color => @hates.has(offered.color)
      :keeps_favorite => has_warm_favorite
    }
  }

  if offered.size < @size { return :too_small }
  if offered.size > @size + max_room { return :too_big }
  if offered.winters == 0 { return :has_holes }
  if @hates.has(offered.color) { return :hates_color }
  if worn.color == @loves and @is_warm_in(worn) { return :keeps_favorite }
  none
}
