import ./game
import ./views/bill { Bill }
import ./views/hand { Hand }
import ./views/lessons { Lessons }
import ./views/stage { Stage }

view Page() {
  <div class="light tent">
    <header><h1>"Announce Your Own Stunt"</h1></header>
    <main>
      <div class="ring">
        <Stage/>
        <Bill/>
        match game.season.phase {
          :composing => <Hand/>
          :performing(_) => {}
          :curtain_call => <Lessons/>
        }
      </div>
    </main>
  </div>
}
