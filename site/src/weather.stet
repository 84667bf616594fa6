// The snow that falls over the portrait as a winter passes, and the confetti for a win.

const flake_count = 60

pub type Weather = clear | snow | confetti

// The flakes are scattered by arithmetic, since a view can't draw random numbers.
pub view Flurry(weather: Weather) {
  if weather == :clear { return }
  <g class="flurry {weather.name}">
    for i in 0..flake_count {
      <circle
        cx={26 + i * 16}
        cy="158"
        r={3 + i % 4}
        fill={if weather == :snow { "#fff" } else { confetti_color(i % 3) }}
        style.animation-delay="{-(i * i * 613 % 2999)}ms"
        style.animation-duration="{2400 + i * 271 % 1600}ms"
      />
    }
  </g>
}

table confetti_color(index: Int) -> Literal {
  0    => "#c9262e"
  1    => "#ffd45e"
  else => "#fff"
}
