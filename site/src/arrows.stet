// Arrows over the portrait, which show where a move would send each coat.
import ./coat_art { CoatArt }
import ./coats { Coat }
import ./family { Family }
import ./layout { Point, above_head, attic_floor_y, coat_pose }
import ./scene { Scene }
import ./story { Entry }

// `coat` is as it would arrive, and is shown at `label`. That's over the head of whoever gets it,
// so no two labels are in the same place. The arrow curves toward `bend`.
pub data Arrow { coat: Coat, label: Point, from: Point, bend: Point, to: Point }

pub fn arrows_of(family: Family, entry: Entry) -> List<Arrow> {
  children = family.children_in(entry.before.turn)
  heads = entry.year.chain.map(rank => above_head(rank, children[rank].size))
  if heads.is_empty() { return [] }

  var arrows: List<Arrow> = [gift_arrow(family, entry, heads[0])]
  for link, giver in entry.year.chain {
    coat = entry.before.wardrobe.coat_of(giver).washed()
    arrows.push(match heads.get(link + 1) {
      some(heir) => hop(coat, heads[link], heir)
      none => to_attic(coat, heads[link])
    })
  }

  arrows
}

// A coat from the attic starts at its hook, and a new one drops in from above.
fn gift_arrow(family: Family, entry: Entry, head: Point) -> Arrow {
  scene = Scene.of(entry.before.turn, entry.before.wardrobe)
  to = head.moved(0.0, -24.0)
  from = match scene.coats.get(entry.coat_id()) {
    some(hung) => {
      hook = coat_pose(family.children_in(scene.turn), hung.coat, hung.spot)
      Point { x: hook.x, y: attic_floor_y - 14.0 }
    }
    none => to.moved(0.0, -44.0)
  }

  bend = Point { x: to.x, y: min(from.y + 24.0, to.y - 30.0) }
  Arrow { coat: entry.coat(), label: head, from, bend, to }
}

// The farther a coat goes, the higher it's thrown, to clear the cousins in between.
fn hop(coat: Coat, giver: Point, heir: Point) -> Arrow {
  side = if giver.x < heir.x { 1.0 } else { -1.0 }
  from = giver.moved(side * 46.0, 50.0)
  to = heir.moved(side * -38.0, -4.0)
  rise = min(0.6 * (to.x - from.x).abs() - 46.0, 170.0)
  bend = Point { x: from.x * 0.6 + to.x * 0.4, y: min(from.y, to.y) - rise }
  Arrow { coat, label: heir, from, bend, to }
}

fn to_attic(coat: Coat, giver: Point) -> Arrow {
  label = Point { x: giver.x + 66.0, y: attic_floor_y + 4.0 }
  from = giver.moved(46.0, 50.0)
  Arrow { coat, label, from, bend: from.moved(24.0, -10.0), to: label.moved(0.0, 24.0) }
}

pub view Arrows(arrows: List<Arrow>) {
  <g class="arrows">
    for i, arrow in arrows key i { <Curve arrow={arrow}/> }
    for i, arrow in arrows key i { <Label coat={arrow.coat} at={arrow.label}/> }
  </g>
}

view Curve(arrow: Arrow) {
  (from, bend, to) = (arrow.from, arrow.bend, arrow.to)
  curve = "M{from.x} {from.y}Q{bend.x} {bend.y} {to.x} {to.y}"
  heading = (to.y - bend.y).atan2(to.x - bend.x).to_degrees()

  <g class="color-{arrow.coat.color.name}">
    <path class="halo" d={curve}/>
    <path class="shaft" d={curve}/>
    <path class="tip" d="M5 0L-13-9V9z" transform="translate({to.x} {to.y}) rotate({heading})"/>
  </g>
}

view Label(coat: Coat, at: Point) {
  <g class="arrow color-{coat.color.name}" transform="translate({at.x} {at.y})">
    <g class="pill">
      <rect x="-32" y="-18" width="64" height="36" rx="18"/>
      <g transform="translate(-12 -13) scale(0.2)"><CoatArt coat={coat}/></g>
      <text x="14" y="6">"{coat.size}"</text>
    </g>
  </g>
}
