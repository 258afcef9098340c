// Tells someone what a dispute is waiting for from them.
import icons { Icon }

pub view YourTurn(children: view()) {
  <div class="your-turn">
    <strong><Icon name={icons.feather}/>"Your turn"</strong>
    children()
  </div>
}
