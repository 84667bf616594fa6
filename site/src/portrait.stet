// The family portrait, with the attic above it.
import ./arrows { Arrow, Arrows }
import ./chapters { Chapter }
import ./coat_art { CoatArt }
import ./coats { Child, Coat }
import ./draft { Draft }
import ./figure { Body, Head, Mood, Posed }
import ./layout { Pose, body_pose, coat_pose, head_pose }
import ./scene { Placed, Scene }
import ./scenery
import ./wardrobe { CoatId, Rank, cousin_count }
import ./weather { Flurry, Weather }

// Clicking a cousin or a coat is a shortcut. The planner has a button for each of them too.
pub view Portrait(
  chapter: Chapter,
  scene: Scene,
  draft: Draft,
  arrows: List<Arrow>,
  weather: Weather,
  on.cousin: Rank,
  on.coat: CoatId,
) {
  live children = chapter.family.children_in(scene.turn)

  <svg
    class="portrait"
    viewBox="0 0 1000 570"
    role="img"
    aria-label="A portrait of {chapter.title}"
  >
    <scenery.Attic/>
    <scenery.Parlor hue={chapter.wallpaper_hue}/>
    <rect class="dusk" class.fallen={weather == :snow} y="140" width="1000" height="430"/>
    <scenery.Frame/>
    for rank in 0..cousin_count {
      <g
        class="sitter"
        data-name={chapter.family.name_of(rank)}
        class.chosen={draft.kind != :patch and draft.cousin == rank}
        role="presentation"
        on.click={on.cousin(rank)}
      >
        <Posed pose={body_pose(rank, @children[rank].size)}>
          <ellipse class="spotlight" cy="66" rx="88" ry="150"/>
          <Body look={chapter.looks[rank]}/>
        </Posed>
        <NamePlate x={body_pose(rank, 0).x} name={chapter.family.name_of(rank)}/>
      </g>
    }
    for placed in scene.coats {
      <g
        class="coat"
        data-color={placed.coat.color.name}
        class.hung={placed.spot is :attic(_, _)}
        class.chosen={draft.coat() == placed.id}
        role="presentation"
        on.click={on.coat(placed.id)}
      >
        <TaggedCoat placed={placed} pose={coat_pose(@children, placed.coat, placed.spot)}/>
      </g>
    }
    <g class="heads">
      for rank in 0..cousin_count {
        <Posed pose={head_pose(rank, @children[rank].size)}>
          <Head look={chapter.looks[rank]} mood={mood_in(@children[rank], scene.coat_of(rank))}/>
        </Posed>
      }
    </g>
    <scenery.Washtub is_busy={scene.coats.any(it => it.spot == :wash)}/>
    <Flurry weather={weather}/>
    <Arrows arrows={arrows}/>
  </svg>
}

fn mood_in(child: Child, coat: Coat) -> Mood {
  if not child.is_warm_in(coat) { return :cold }
  if coat.color == child.loves { :delighted } else { :content }
}

view TaggedCoat(placed: Placed, pose: Pose) {
  <Posed pose={pose}>
    if placed.spot is :attic(_, _) { <path class="hanger" d="M-26 8L0-6L26 8M0-6V-20"/> }
    <CoatArt coat={placed.coat}/>
    // The size tag stays the same size, however small the coat is.
    <g transform="translate(-17 54) scale({1.0 / pose.scale})">
      <g class="tag"><circle r="12"/><text y="5">"{placed.coat.size}"</text></g>
    </g>
  </Posed>
}

view NamePlate(x: F64, name: Str) {
  <g transform="translate({x} 554)">
    <g class="plate">
      <rect x="-50" y="-14" width="100" height="28" rx="6"/><text y="6">{name}</text>
    </g>
  </g>
}
