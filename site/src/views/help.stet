import widgets/dialog

pub view Help(on.close) {
  <dialog.Dialog class="help sheet-of-paper" aria-label="How to play" on.close={on.close()}>
    <h2 tabindex="-1" autofocus>"How to play"</h2>
    <ol>
      <li>
        <b>"Boast. "</b>
        "Pick scraps to make a sentence about five dice. Boasts side by side must all come true, and the yellow scraps add a twist. Drag them along the bill to change their order. A scrap is marked “adds nothing” if the others say it already. It’s left out of the sentence, and the prize is the same, but it stays on the bill until you take it off."
      </li>
      <li>
        <b>"Get a price. "</b>
        "The ringmaster counts all 7,776 rolls, and pays ten crowns times the odds, rounded down. So 1 in 6 pays 60. He refuses what can’t be done."
      </li>
      <li>
        <b>"Roll, and cheat a little. "</b>
        "He doesn’t know about the training cards up your sleeve. After the throw, pick a card and then a flea. Cards are used up only on a roll that comes true, and you can learn one after each show, giving one up if your sleeve is full."
      </li>
      <li>
        <b>"Pay the rent. "</b>
        "You get three shows in each of four towns. Win a town’s rent while you’re there, or the season is over. Your five rarest feats go on the poster."
      </li>
      <li>
        <b>"Spend the rest. "</b>
        "What you win beyond a town’s rent goes into your purse, which travels with you but can’t pay rent. Before you announce, visit the pedlar. She sells training cards, boasts, a second swap, and a pocket for a fourth card. Her wares change with each show, her prices rise with each town, and she gives no refunds."
      </li>
    </ol>
    <p>"The art is to find a boast that’s rare by his count, and easy with your cards."</p>
    <button class="big" on.click={on.close()}>"On with the show"</button>
  </dialog.Dialog>
}
