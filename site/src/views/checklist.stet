// Each part of the announced sentence, ticked off against the fleas as they lie.
import icons { Icon }
import ../game
import ../rules/stunt { Stunt }
import ../rules/wording { clause_words }
import ./words { Words }

live is_second_roll = game.act?.earlier is not none or game.finished_show?.second is not none

pub view Checklist() {
  stunt = game.shown_stunt else return

  <ul class="checklist" aria-label="How the roll stands">
    if stunt.tries != :once {
      <li class="which-roll">
        if @is_second_roll { "Second roll" } else { "First roll" }
      </li>
    }
    for at, clause in stunt.clauses key at {
      <Part
        words={clause_words(clause)}
        is_true={if game.is_airborne { none } else { clause.is_true_of(game.fleas) }}
      />
    }
    if not game.is_airborne and mentions_total(stunt) {
      <li class="total">"The total is {game.fleas.total()}"</li>
    }
  </ul>
}

view Part(words: Str, is_true: Bool?) {
  <li class.true={is_true == true} class.false={is_true == false}>
    match is_true {
      some(true) => <span role="img" aria-label="True:"><Icon name={icons.check}/></span>
      some(false) => <span role="img" aria-label="False:"><Icon name={icons.x}/></span>
      none => <span><Icon name={icons.ellipsis}/></span>
    }
    <span><Words text={words}/></span>
  </li>
}

fn mentions_total(stunt: Stunt) -> Bool {
  stunt.clauses.any(
    clause => clause.terms.any(
      term => term.boast is :total_at_least(_) | :total_at_most(_) | :total_is(_)
    )
  )
}
