import ./views/bill { Bill }
import ./views/hand { Hand }

view Page() {
  <div class="light tent">
    <header><h1>"Announce Your Own Stunt"</h1></header>
    <main>
      <div class="ring">
        <Bill/>
        <Hand/>
      </div>
    </main>
  </div>
}
