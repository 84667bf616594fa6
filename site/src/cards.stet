// A card for each cousin, with their coat, their growth chart and their opinions.
import icons { Icon }
import ./coats { Coat, Color }
import ./family { Cousin, Family }
import ./scene { Scene }

const birth_order = ["eldest", "second", "third", "fourth", "youngest"]

pub view Cards(family: Family, scene: Scene) {
  <ol class="cards" aria-label="The cousins, from eldest to youngest">
    for rank, cousin in family.cousins key rank {
      coat = scene.coat_of(rank)
      <li class="cousin color-{coat.color.name}">
        <header><h2>{cousin.name}</h2><small>{birth_order[rank]}</small></header>
        <Wearing coat={coat} size={cousin.sizes[scene.turn]}/>
        <GrowthChart family={family} cousin={cousin} turn={scene.turn} coat={coat}/>
        <Opinions cousin={cousin}/>
      </li>
    }
  </ol>
}

view Wearing(coat: Coat, size: Int) {
  <p class="wearing">
    <b>"{coat.color.name} {coat.size}"</b>
    " "
    if coat.size < size {
      <span class="chilly"><Icon name={icons.snowflake}/>"too small"</span>
    } else if coat.winters == 0 {
      <span class="chilly"><Icon name={icons.snowflake}/>"has holes"</span>
    } else {
      <span class="muted">"{coat.winters.with_noun("winter", "winters")} left"</span>
    }
  </p>
}

// There's a bar for each year. Those that the present coat will cover are in its color.
view GrowthChart(family: Family, cousin: Cousin, turn: Int, coat: Coat) {
  live warm_until = turn + cousin.warm_winters(turn, coat)
  live step = 160.0 / F64(cousin.sizes.size)

  <svg
    class="chart"
    viewBox="0 0 160 90"
    role="img"
    aria-label="{cousin.name}'s sizes from {family.first_year}: {cousin.sizes.map(it => "{it}").join(", ")}"
  >
    <text class="axis" y="10">"Size each year"</text>
    for bar, size in cousin.sizes key bar {
      height = 4.0 + 3.0 * F64(size)
      width = min(@step - 4.0, 30.0)
      <g
        class="year"
        class.past={bar < turn}
        class.now={bar == turn}
        class.warm={turn <= bar < @warm_until}
        transform="translate({@step * (F64(bar) + 0.5)} 76)"
      >
        <rect x={-width / 2.0} y={-height} width={width} height={height} rx="2"/>
        <text class="size" y={-height - 3.0}>"{size}"</text>
        <text class="date" y="12">"’{(family.year_of(bar) % 100).zero_pad(2)}"</text>
      </g>
    }
  </svg>
}

view Opinions(cousin: Cousin) {
  <div class="opinions">
    <p class="loves"><span class="muted">"Loves "</span><Swatch color={cousin.loves}/></p>
    <p class="hates">
      <span class="muted">"Never"</span>
      for color in cousin.hates { " " <Swatch color={color}/> }
    </p>
  </div>
}

pub view Swatch(color: Color) {
  <span class="swatch color-{color.name}">{color.name}</span>
}
