// The album, from which a chapter is opened.
import widgets/dialog
import ./chapters { Chapter, chapters }
import ./coat_art { CoatArt }
import ./figure { Body, Head, Posed }
import ./layout { body_pose, coat_pose, head_pose }
import ./links { StarCopier }
import ./neighborhood { Neighborhood }
import ./play
import ./stars { Stars }

pub view Album(on.close) {
  live stars = chapters.sum(chapter => play.saved.progress.stars_of(chapter.challenge()))

  <dialog.Dialog class="album" aria-label="The family album" on.close={on.close()}>
    <header>
      <div>
        <h2>"The family album"</h2>
        <span class="total">"{@stars} of {chapters.size * 3} stars"</span>
      </div>
      <button class="ghost" on.click={on.close()}>"Close"</button>
    </header>
    <StarCopier/>
    <div class="photos">
      for chapter in chapters key chapter.title {
        <button
          class="photo plain"
          aria-label={chapter.title}
          aria-current={chapter.key() == play.chapter.key()}
          on.click={
            play.open(chapter)
            on.close()
          }
        >
          <Snapshot chapter={chapter}/>
          <b>"{chapter.title}, {chapter.family.first_year}"</b>
          <span class="facts">
            <small>"{chapter.family.years()} years · par {chapter.par}"</small>
            <Stars count={play.saved.progress.stars_of(chapter.challenge())}/>
          </span>
        </button>
      }
    </div>
    <Neighborhood
      on.visit={
        play.visit(value)
        on.close()
      }
    />
  </dialog.Dialog>
}

// The cousins in their first year, standing closer together than they do in the portrait.
view Snapshot(chapter: Chapter) {
  live children = chapter.family.children_in(0)

  <svg viewBox="0 180 640 370" aria-hidden="true">
    <rect y="180" width="640" height="370" fill="hsl({chapter.wallpaper_hue} 30% 80%)"/>
    <rect y="495" width="640" height="55" fill="#b98a5e"/>
    for rank, cousin in chapter.family.cousins key rank {
      size = @children[rank].size
      <g transform="translate({-16 - 78 * rank} 0)">
        <Posed pose={body_pose(rank, size)}><Body look={chapter.looks[rank]}/></Posed>
        <Posed pose={coat_pose(@children, cousin.coat, :on(rank))}>
          <CoatArt coat={cousin.coat}/>
        </Posed>
        <Posed pose={head_pose(rank, size)}>
          <Head look={chapter.looks[rank]} mood={:content}/>
        </Posed>
      </g>
    }
  </svg>
}
