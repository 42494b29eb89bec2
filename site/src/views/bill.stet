// The playbill, on which a stunt is pasted together and priced.
import icons { Icon }
import extra/sortable { Sortable }
import ../game
import ../rules/act { Act, Show }
import ../rules/figures { chance_with_cards, crowns, one_in }
import ../rules/scraps { Gibberish, Scrap, is_said_in }
import ../rules/tour { purse_share, shows_per_town }
import ../rules/wording { scrap_words, sentence }
import ./checklist { Checklist }
import ./words { Words }

const padding_mark = "adds nothing"

pub view Bill() {
  <section id="bill" class="bill sheet-of-paper" aria-label="The bill" tabindex="-1">
    <div class="wording">
      <div class="heading-row">
        <h2 class="caption">
          "{game.season.town().title}, show {game.season.show_number() % shows_per_town + 1} of {shows_per_town}"
        </h2>
        if game.season.phase is :composing and game.current_quote is :offered(_) { <TrueChance/> }
      </div>
      <Sentence/>
      if game.season.phase is :composing { <PastedScraps/> } else { <Checklist/> }
    </div>
    <div class="stub" class.presenting={game.act is not none}>
      if game.finished_show is some(show) { <Payout show={show}/> } else { <Prize/> }
      if game.season.phase is :composing {
        <button class="big" disabled={game.current_quote is not :offered(_)} on.click={announce()}>
          "Announce it!"
        </button>
      }
      if game.act is some(act) { <PresentButton act={act}/> }
    </div>
  </section>
}

// On a small screen, the fleas may have been scrolled away while the scraps were picked.
fn announce() {
  game.announce()
  Window.scroll_into_view("stage")
}

view TrueChance() {
  playbook = game.playbook else return

  <p class="true-chance">{chance_with_cards(playbook.ways())}</p>
}

view Sentence() {
  if game.current_quote is :garbled(reason) { <p class="prompt">{complaint(reason)}</p> }
  if game.shown_stunt is some(stunt) {
    <p class="sentence" class.struck={game.current_quote is :impossible(_)}>
      <Words text={sentence(stunt)}/>
    </p>
  }
}

table complaint(reason: Gibberish) -> Str {
  :no_boast            => "Pick two or three scraps below, and boast about what the five dice will do. After the roll, you can nudge them with the cards up your sleeve."
  :stray_not           => "“Not” needs a boast right after it."
  :stray_or            => "“Or” needs a boast on each side."
  :two_counts_of_tries => "Choose “twice in a row” or “within two tries”, but not both."
}

view PastedScraps() {
  live bill = game.season.hand.bill

  <div class="pasted">
    <Sortable
      items={@bill}
      id={scrap => scrap}
      name={scrap => scrap_words(scrap)}
      label="Scraps on the bill"
      flow={:across}
      on.move={game.move(value.id, value.before)}
    >
      view row(scrap) { <PastedScrap scrap={scrap}/> }
    </Sortable>
    if @bill.size > 1 {
      <button class="quiet" on.click={game.clear_bill()}>"Clear"</button>
    }
  </div>
}

view PastedScrap(scrap: Scrap) {
  // No scrap is on the bill twice, so it's padding just when the sentence does without it.
  live is_padding = game.shown_stunt is some(stunt) and not is_said_in(scrap, stunt)

  <div class="lettering">
    <span class="slip" class.twist={scrap is not :boast(_)}>
      <Words text={scrap_words(scrap)}/>
    </span>
    if @is_padding { <small class="padding-mark">{padding_mark}</small> }
  </div>
  <button
    class="plain peel"
    aria-label="Remove {scrap_words(scrap)}"
    aria-description={if @is_padding { padding_mark } else { none }}
    on.click={game.toggle(scrap)}
  >
    <Icon name={icons.x}/>
  </button>
}

view Prize() {
  <div class="offer">
    match game.current_quote {
      :garbled(_) => {
        <p class="prize blank">"No offer yet"</p>
        <p class="outlook">{rent_due(game.owed)}</p>
      }
      :impossible(_) => <p class="prize stamp">"Refused"</p>
      :offered(offer) => {
        <p class="odds">{one_in(offer.ways)}</p>
        <p class="prize">{crowns(offer.prize())}</p>
        <p class="outlook" class.short={offer.prize() < game.owed}>
          {outlook(offer.prize(), game.owed)}
        </p>
        <p class="purse-share">{for_the_purse(purse_share(offer.prize(), game.season.shows))}</p>
      }
    }
  </div>
}

fn rent_due(owed: Int) -> Text {
  if owed == 0 { "The rent here is paid" } else { "Rent owed: {crowns(owed)}" }
}

fn outlook(prize: Int, owed: Int) -> Text {
  if owed == 0 { return "Rent’s paid, so go for glory" }
  if prize >= owed {
    "Enough to pay the rent"
  } else {
    "{(owed - prize).with_commas()} short of the rent"
  }
}

fn for_the_purse(share: Int) -> Text {
  if share == 0 { "Nothing for the purse" } else { "{share.with_commas()} for the purse" }
}

view Payout(show: Show) {
  <div class="offer">
    if show.is_landed() {
      <p class="prize stamp landed">"Landed"</p>
      <p class="payout">"You win {crowns(show.winnings())}"</p>
    } else {
      <p class="prize stamp">"Flopped"</p>
      <p class="payout">"You win nothing"</p>
    }
    <p class="outlook">{rent_due(game.owed)}</p>
  </div>
}

view PresentButton(act: Act) {
  <button
    id="present"
    class="big"
    class.subdued={game.is_airborne or not act.is_true()}
    disabled={game.is_airborne}
    on.click={game.present()}
  >
    if game.is_airborne {
      "Drum roll…"
    } else {
      {present_label(act.is_true(), act.has_roll_to_come())}
    }
  </button>
}

table present_label(is_true: Bool, has_roll_to_come: Bool) -> Str {
  true  | true  => "Now do it again!"
  true  | false => "Take a bow!"
  false | true  => "Try once more"
  false | false => "Accept the flop"
}
