// The drawing of a coat, with its origin at the neck.
import ./coats { Coat, Color }

const patch_places = [(17, 100, 8), (-41, 52, 20), (-20, 104, -10), (38, 44, -18)]

pub view CoatArt(coat: Coat) {
  <g class="coat-art color-{coat.color.name}">
    <path
      class="cloth"
      d="M-22 4Q-34 7-38 20L-62 92L-40 99L-22 44zM22 4Q34 7 38 20L62 92L40 99L22 44z"
    />
    <path class="cloth" d="M-24 4Q0 10 24 4L29 40L41 122Q0 132-41 122L-29 40z"/>
    <path class="weave" d={weave(coat.color)}/>
    <path class="seam" d="M0 14V127M-29 76l14 3M29 76l-14 3"/>
    <path class="trim" d="M-61 90l21 7M61 90l-21 7"/>
    if coat.color == :red { <path class="trim" d="M-39 121Q0 131 39 121"/> }
    <path class="collar" d="M0 13L-14-2L-27 7L-13 28zM0 13L14-2L27 7L13 28z"/>
    <path class="buttons" d="M6 36v0M6 56v0M6 76v0"/>
    for i in 0..min(coat.patches, patch_places.size) {
      (x, y, angle) = patch_places[i]
      <rect
        class="patch"
        x="-9"
        y="-9"
        width="18"
        height="18"
        transform="translate({x} {y}) rotate({angle})"
      />
    }
    if coat.winters <= 1 {
      <path class="fray" d="M-34 122v9M-26 124v6M-8 126v8M20 125v8M29 123v6"/>
    }
    if coat.winters == 0 {
      <path
        class="holes"
        d="M-25 88l8-7 4 6 8 2-4 7 2 8-9-3-7 3 1-8zM16 52l7-5 3 6 4 5-5 4-2 6-5-5-5-3zM42 66l7-3 5 9-4 8-7-5z"
      />
    }
  </g>
}

// Each color has its own weave, so that coats can be told apart without seeing their color.
table weave(color: Color) -> Literal {
  :red    => "M-28 62Q0 68 28 62"
  :blue   => "M-12 36h24M-12 56h24M-12 76h24"
  :green  => "M-28 44h56M-33 72h66M-37 100h74M-13 30L-20 124M13 30L20 124"
  :yellow => "M-28 40L0 54L28 40M-32 64L0 78L32 64M-35 88L0 102L35 88M-38 108L0 122L38 108"
  :purple => "M-18 42h2M18 44h2M-14 62h2M20 64h2M-26 94h2M-10 90h2M14 90h2M28 96h2M-18 112h2M20 113h2M-42 60h2M40 60h2"
  :brown  => "M-20 32L-31 122M-13 30L-21 124M-7 28L-10 125M20 32L31 122M13 30L21 124M7 86L10 125"
}

// A coat by itself, to go beside some words.
pub view CoatIcon(coat: Coat) {
  <svg class="coat-icon" viewBox="-68 -6 136 142" aria-hidden="true"><CoatArt coat={coat}/></svg>
}
