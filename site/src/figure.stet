// The drawing of a cousin. The body and the head are apart, since the coat goes between them.
import ./layout { Pose }
import ./looks { Cut, Look }

pub type Mood = content | delighted | cold

// Moves its children to a pose, and glides when the pose changes.
pub view Posed(pose: Pose, children: view()) {
  <g class="posed" style.transform="translate({pose.x}px, {pose.y}px) scale({pose.scale})">
    children()
  </g>
}

pub view Body(look: Look) {
  <ellipse cy="200" rx="46" ry="7" fill="#0002"/>
  <path d="M-13 110V186M13 110V186" stroke={look.skin.fill} stroke-width="15"/>
  <path d="M-13 164V192M13 164V192" stroke="#f6efe0" stroke-width="16"/>
  <path d="M-21 169h16M5 169h16" stroke="#b9aa92" stroke-width="3"/>
  <path d="M-4 188v13h-28q-1-12 12-13zM4 188v13h28q1-12-12-13z" fill="#3d2b26"/>
  <path d="M-26 90h52l1 54H2l-2-20-2 20h-25z" fill="#55596a"/>
  <path d="M-22 8h44l4 92h-52z" fill="#ece2cf"/>
  <path
    d="M-24 20L-51 100M24 20L51 100"
    stroke={look.skin.fill}
    stroke-width="12"
    stroke-linecap="round"
  />
  <circle cx="-52" cy="103" r="8.5" fill={look.skin.fill}/>
  <circle cx="52" cy="103" r="8.5" fill={look.skin.fill}/>
  <rect x="-9" y="-8" width="18" height="22" fill={look.skin.fill}/>
}

pub view Head(look: Look, mood: Mood) {
  <g class="head {mood.name}">
    <g transform="translate(0 -30)">
      <path d={hair_behind(look.cut)} fill={look.hair.fill}/>
      <circle cx="-31" cy="4" r="6" fill={look.skin.fill}/>
      <circle cx="31" cy="4" r="6" fill={look.skin.fill}/>
      <circle r="32" fill={look.skin.fill}/>
      <path d={hair_in_front(look.cut)} fill={look.hair.fill}/>
      <Face mood={mood}/>
      if look.has_glasses {
        <path class="glasses" d="M-3 4a9 9 0 1 0 0 .1h6a9 9 0 1 0 0-.1"/>
      }
    </g>
  </g>
}

view Face(mood: Mood) {
  <circle class="cheek" cx="-20" cy="15" r="6"/>
  <circle class="cheek" cx="20" cy="15" r="6"/>
  match mood {
    :content => {
      <path class="eyes" d="M-12 3v2M12 3v2"/>
      <path class="line" d="M-7 17q7 7 14 0"/>
    }
    :delighted => {
      <path class="line" d="M-17 6q5-7 10 0M7 6q5-7 10 0"/>
      <path d="M-9 15h18a9 9 0 0 1-18 0z" fill="#7a2a2a"/>
    }
    :cold => {
      <path class="eyes" d="M-12 4v2M12 4v2"/>
      <path class="line" d="M-18-2l9-4M18-2l-9-4M-10 21l4-3 4 3 4-3 4 3 4-3"/>
    }
  }
}

table hair_behind(cut: Cut) -> Literal {
  :crop or :parted => "M-33 0a33 35 0 0 1 66 0z"
  :curls           => "M-32 14a13 13 0 0 1-7-22a14 14 0 0 1 10-22a15 15 0 0 1 22-11a14 14 0 0 1 21 2a14 14 0 0 1 18 14a14 14 0 0 1 8 20a12 12 0 0 1-8 19z"
  :bob             => "M-39 22V0a39 38 0 0 1 78 0V22q0 9-12 9H-27q-12 0-12-9z"
  :braids          => "M-35 4a35 39 0 0 1 70 0q7 9 2 17q8 9 2 17q6 8-1 15l5 10h-15l3-10q-7-7-2-15q-6-8-2-17H-27q4 9-2 17q5 8-2 15l3 10h-15l5-10q-7-7-1-15q-6-8 2-17q-5-8 2-17z"
  :bunches         => "M-33 0a33 35 0 0 1 66 0zM-24-20a14 14 0 1 0 0 .1zM52-20a14 14 0 1 0 0 .1z"
  :topknot         => "M-34 0a34 35 0 0 1 68 0zM13-42a13 13 0 1 0 0 .1z"
}

table hair_in_front(cut: Cut) -> Literal {
  :crop               => "M-32 0a32 33 0 0 1 64 0l-7-15q-25-7-50 0z"
  :parted             => "M-33 2a33 36 0 0 1 66 0q-6-8-8-12q-24 2-38-11q-12 6-20 23z"
  :curls              => "M-33-2a33 33 0 0 1 66 0q-9-2-10-11q-10 5-15-4q-8 7-16 0q-5 9-15 4q-1 9-10 11z"
  :bob                => "M-34 4a34 38 0 0 1 68 0l-6-15H-28z"
  :braids or :topknot => "M-33 2a33 35 0 0 1 66 0q-24-5-33-23q-9 18-33 23z"
  :bunches            => "M-33 0a33 34 0 0 1 66 0q-8-5-12-13q-10 5-21-1q-11 6-21 1q-4 8-12 13z"
}
