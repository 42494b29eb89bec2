import ./aiming
import ./game
import ./views/bill { Bill }
import ./views/hand { Hand }
import ./views/ledger { Ledger }
import ./views/lessons { Lessons }
import ./views/sleeve { Sleeve }
import ./views/stage { Stage }

view Page() {
  <div class="light tent" on.keydown.escape={aiming.cancel()}>
    <header><h1>"Announce Your Own Stunt"</h1></header>
    <main>
      <div class="ring">
        <Stage/>
        <Bill/>
        match game.season.phase {
          :composing => <Hand/>
          :performing(_) => <Sleeve/>
          :curtain_call => <Lessons/>
        }
      </div>
      <aside>
        <Ledger/>
        if game.act is none { <Sleeve/> }
      </aside>
    </main>
  </div>
}
