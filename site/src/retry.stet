// The way back from a story that's lost, as Grandmother and the ending both offer it.
import ./play

pub view Retry(turn: Int, ...button) {
  <button on.click={play.go_back_to(turn)} ...>"Try {play.family.year_of(turn)} again"</button>
}
