// What the player does between one show and the next.
import ../game

pub view Lessons() {
  <section aria-label="After the show">
    for trick in game.season.lessons() {
      <button class="big" on.click={game.start_next_show(trick)}>"Learn {trick.title}"</button>
    }
    if game.season.lessons().is_empty() {
      <button class="big" on.click={game.start_next_show(none)}>"Next show"</button>
    }
  </section>
}
