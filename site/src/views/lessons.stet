// What the player does between one show and the next.
import icons { Icon }
import ../game
import ../rules/feats { greatest_feats }
import ../rules/figures { crowns }
import ../rules/tour { town_of }
import ../rules/training { Trick }
import ./poster_dialog { open_poster }
import ./trick_card { TrickCard }

pub view Lessons() {
  live is_on_poster = greatest_feats(game.season.shows).any(feat => feat == game.finished_show)
  live next_town = town_of(game.season.shows.size)

  <section aria-label="After the show">
    if @is_on_poster {
      <button class="quiet" on.click={open_poster()}>
        <Icon name={icons.scroll_text}/>"That one’s on your poster"
      </button>
    }
    if @next_town != game.season.town() {
      <h2>"On to {@next_town.title}, where the rent is {crowns(@next_town.rent)}!"</h2>
    }
    <Choices key={game.season.shows.size}/>
  </section>
}

view Choices() {
  // The lesson that's waiting for a card to be given up.
  var wanted: Trick? = none

  fn choose(lesson: Trick) {
    if not game.season.is_sleeve_full() { return go_on(lesson) }
    @wanted = lesson
    Window.focus("lesson-prompt")
  }

  fn cancel() {
    @wanted = none
    Window.focus("lesson-prompt")
  }

  <p id="lesson-prompt" tabindex="-1">
    if @wanted is some(lesson) {
      "Which card will you give up for {lesson.title}?"
    } else if game.season.is_sleeve_full() {
      "Your sleeve is full. Give up a card for a new trick, free, or skip the lessons."
    } else {
      "Teach the fleas one new trick for the next show."
    }
  </p>
  if @wanted is some(lesson) {
    <div class="choices held">
      for card in game.season.sleeve {
        <TrickCard
          trick={card}
          aria-label="Give up {card.title}"
          aria-description={card.effect}
          on.click={go_on(lesson, given_up: card)}
        />
      }
    </div>
    <button class="quiet" on.click={cancel()}>"Cancel"</button>
  } else {
    <div class="choices">
      for trick in game.season.lessons() {
        <TrickCard
          trick={trick}
          aria-label="Learn {trick.title}"
          aria-description={trick.effect}
          on.click={choose(trick)}
        />
      }
    </div>
    if game.season.is_sleeve_full() {
      <button class="quiet" on.click={go_on(none)}>"Skip the lessons"</button>
    }
  }
}

fn go_on(lesson: Trick?, given_up: Trick? = none) {
  game.start_next_show(lesson, given_up)
  Window.focus("bill")
}
