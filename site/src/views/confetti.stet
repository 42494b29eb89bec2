// The audience throws more confetti for a bigger prize.
pub view Confetti(prize: Int) {
  live pieces = 14 * "{prize}".size

  <div class="confetti" aria-hidden="true">
    // The multipliers are primes, which scatter the pieces without any need for chance.
    for piece in 0..@pieces {
      <i
        style.left="{piece * 37 % 100}%"
        style.animation-delay="{piece * 131 % 1100}ms"
        style.animation-duration="{1500 + piece * 271 % 900}ms"
        style.background-color="hsl({piece * 67 % 360} 75% 52%)"
      ></i>
    }
  </div>
}
