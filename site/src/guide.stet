// What the page tells the player to do.
import ./game

pub view Guide() {
  <section class="guide" aria-label="How to play">
    <p>
      "It takes every rug for a cliff. Shut its eyes to get it across, and open them before the real stairs."
    </p>
    if game.mode == :deep {
      <p class="deep-rules">
        "Roll onto the green "
        <b>"dock"</b>
        " to keep what's in the bin and recharge. A fall loses only the bin. "
        "Shut its eyes for 1.5 s, and it "<b>"dashes"</b>" at double speed."
      </p>
    }
    <ul>
      <li><i class="dots"></i>"Its way with eyes open"</li>
      <li><i class="dots covered"></i>"Its way with eyes shut"</li>
      <li><i class="tasseled"></i>"Only rugs have tassels"</li>
      <li><i class="hatched"></i>"Sealed off, so it doesn't count"</li>
    </ul>
  </section>
}

pub view Hint() {
  <p role="status" class.urgent={game.is_frozen}>
    match game.phase {
      :ready => "Press Space or tap to start."
      :paused => "Paused. Press Space or tap to go on."
      :rolling if game.is_frozen => "Frozen with fright! {game.gesture.verb} to go on."
      :rolling if game.is_dashing => "Eyes shut. Dashing! Mind the stairs!"
      :rolling if game.is_covered => "Eyes shut. Mind the stairs!"
      :rolling | :over => "Eyes open. It turns at anything dark."
    }
  </p>
}
