// The parts of the portrait that stay still: the attic, the parlor and the frame.

pub view Attic() {
  <path
    d="M2 142L84 6H916L998 142z"
    fill="#5b3d33"
    stroke="#3f2923"
    stroke-width="4"
    stroke-linejoin="round"
  />
  <path d="M36 138L102 26H898L964 138z" fill="#c9a57c"/>
  <path d="M86 54H914M69 82H931M53 110H947" stroke="#b38e66" stroke-width="2"/>
  <path d="M244 26V138" stroke="#7c563f" stroke-width="12"/>
  <path d="M250 37H903" stroke="#5b3d33" stroke-width="4"/>
  <path d="M86 8H914" stroke="#fff" stroke-width="15" stroke-linecap="round"/>
  <path d="M150 12q14 16 28 0M420 12q20 14 40 0M740 12q14 16 28 0" fill="#fff"/>
}

pub view Washtub(is_busy: Bool) {
  <g class="suds" class.busy={is_busy} fill="#fff" stroke="#cfe2ee">
    <circle cx="118" cy="96" r="12"/>
    <circle cx="140" cy="92" r="14"/>
    <circle cx="186" cy="94" r="13"/>
    <circle cx="206" cy="97" r="10"/>
    <circle cx="163" cy="95" r="14"/>
  </g>
  <path
    d="M102 98H222L212 138H112z"
    fill="#9fb1bb"
    stroke="#667984"
    stroke-width="3"
    stroke-linejoin="round"
  />
  <text class="sign" x="162" y="125">"WASH"</text>
}

pub view Parlor(hue: Int) {
  <rect y="140" width="1000" height="430" fill="hsl({hue} 30% 84%)"/>
  for stripe in 0..25 {
    <rect x={14 + stripe * 40} y="140" width="12" height="300" fill="hsl({hue} 30% 80%)"/>
  }
  <rect y="430" width="1000" height="66" fill="hsl({hue} 22% 68%)"/>
  <path d="M0 430H1000M0 492H1000" stroke="#f7f0e2" stroke-width="7"/>
  <rect y="495" width="1000" height="75" fill="#b98a5e"/>
  <path d="M0 514H1000M0 536H1000" stroke="#a67850" stroke-width="2"/>
  <SnowyWindow/>
  <g transform="translate(892 212)"><Grandmother/></g>
}

view SnowyWindow() {
  <g transform="translate(548 172)">
    <rect width="104" height="100" rx="3" fill="#a9c8e0"/>
    <path d="M0 76q30-16 56-4t48-4V100H0z" fill="#fff"/>
    <path d="M76 36l13 22h-6l9 16H60l9-16h-6z" fill="#5c8677"/>
    <path
      d="M14 16v0M36 30v0M20 58v0M68 14v0M92 26v0M42 60v0"
      stroke="#fff"
      stroke-width="4"
      stroke-linecap="round"
    />
    <path
      d="M0 0H104V100H0zM52 0V100M0 46H104M-8 101H112"
      fill="none"
      stroke="#f7f0e2"
      stroke-width="6"
    />
  </g>
}

// Her picture, in an oval frame that's centered on the origin.
pub view Grandmother() {
  <ellipse rx="39" ry="47" fill="#efe3c8"/>
  <path d="M-27 35Q-22 16 0 16T27 35Q0 58-27 35z" fill="#c62f35"/>
  <path
    d="M-15 18L0 29L15 18"
    fill="none"
    stroke="#fffaf0"
    stroke-width="7"
    stroke-linecap="round"
  />
  <circle cy="-29" r="9" fill="#b9b7bd"/>
  <circle cy="-6" r="21" fill="#c9c7cc"/>
  <path d="M-17-3Q-6-7 0-17Q6-7 17-3a17 20 0 0 1-34 0z" fill="#dcab84"/>
  <g fill="none" stroke="#4a3026" stroke-linecap="round">
    <path d="M-2 0a5 5 0 1 0 0 .1h4a5 5 0 1 0 0-.1M-5 10q5 4 10 0" stroke-width="1.3"/>
    <path d="M-7 0v0M7 0v0" stroke-width="3"/>
  </g>
  <ellipse rx="39" ry="47" fill="none" stroke="#b98d3e" stroke-width="6"/>
}

pub view Frame() {
  <g fill="none">
    <rect x="8" y="146" width="984" height="416" stroke="#b98d3e" stroke-width="16"/>
    <rect x="6" y="144" width="988" height="420" stroke="#e3c377" stroke-width="3"/>
    <rect x="16" y="154" width="968" height="400" stroke="#85622a" stroke-width="2"/>
  </g>
}
