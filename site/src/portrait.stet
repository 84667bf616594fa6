// The family portrait, with the attic above it.
import ./chapters { Chapter }
import ./coat_art { CoatArt }
import ./coats { Child, Coat }
import ./figure { Body, Head, Mood, Posed }
import ./house
import ./layout { body_pose, coat_pose, head_pose }
import ./scene { Placed, Scene }
import ./wardrobe { Children, cousin_count }

pub view Portrait(chapter: Chapter, scene: Scene) {
  live children = chapter.family.children_in(scene.turn)

  <svg
    class="portrait"
    viewBox="0 0 1000 570"
    role="img"
    aria-label="A portrait of {chapter.title}"
  >
    <house.Attic/>
    <house.Parlor hue={chapter.wallpaper_hue}/>
    <house.Frame/>
    for rank in 0..cousin_count {
      <Posed pose={body_pose(rank, @children[rank].size)}><Body look={chapter.looks[rank]}/></Posed>
      <NamePlate x={body_pose(rank, 0).x} name={chapter.family.cousins[rank].name}/>
    }
    for placed in scene.coats { <PlacedCoat placed={placed} family={@children}/> }
    for rank in 0..cousin_count {
      <Posed pose={head_pose(rank, @children[rank].size)}>
        <Head look={chapter.looks[rank]} mood={mood_in(@children[rank], scene.coat_of(rank))}/>
      </Posed>
    }
    <house.Washtub/>
  </svg>
}

fn mood_in(child: Child, coat: Coat) -> Mood {
  if not child.is_warm_in(coat) { return :cold }
  if coat.color == child.loves { :delighted } else { :content }
}

view PlacedCoat(placed: Placed, family: Children) {
  live pose = coat_pose(family, placed.coat, placed.spot)

  <g class="coat" data-color={placed.coat.color.name}>
    <Posed pose={@pose}>
      if placed.spot is :attic(_, _) { <path class="hanger" d="M-26 8L0-6L26 8M0-6V-20"/> }
      <CoatArt coat={placed.coat}/>
      // The size tag stays the same size, however small the coat is.
      <g transform="translate(-17 54) scale({1.0 / @pose.scale})">
        <g class="tag"><circle r="12"/><text y="5">"{placed.coat.size}"</text></g>
      </g>
    </Posed>
  </g>
}

view NamePlate(x: F64, name: Str) {
  <g transform="translate({x} 554)">
    <g class="plate">
      <rect x="-50" y="-14" width="100" height="28" rx="6"/><text y="6">{name}</text>
    </g>
  </g>
}
