// What the player does between one show and the next.
import icons { Icon }
import ../game
import ../rules/feats { greatest_feats }
import ../rules/figures { crowns }
import ../rules/tour { town_of }
import ../rules/training { Trick }
import ./poster_dialog { open_poster }
import ./trick_card { TrickCard }

pub view Lessons() {
  live lessons = game.season.lessons()
  live is_on_poster = greatest_feats(game.season.shows).any(feat => feat == game.finished_show)
  live next_town = town_of(game.season.shows.size)

  <section aria-label="After the show">
    if @is_on_poster {
      <button class="quiet" on.click={open_poster()}>
        <Icon name={icons.scroll_text}/>"That one’s on your poster"
      </button>
    }
    if @next_town != game.season.town() {
      <h2>"On to {@next_town.title}, where the rent is {crowns(@next_town.rent)}!"</h2>
    }
    if @lessons.is_empty() {
      <p>"Your sleeve is full, so there’s no lesson tonight."</p>
      <button class="big" on.click={go_on(none)}>"Next show"</button>
    } else {
      <p>"Teach the fleas one new trick for the next show."</p>
      <div class="choices">
        for trick in @lessons {
          <TrickCard
            trick={trick}
            aria-label="Learn {trick.title}"
            aria-description={trick.effect}
            on.click={go_on(trick)}
          />
        }
      </div>
    }
  </section>
}

fn go_on(lesson: Trick?) {
  game.start_next_show(lesson)
  Window.focus("bill")
}
