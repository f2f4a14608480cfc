// What the page takes into account, what it leaves out, and its keys.
import widgets/shortcuts
import ./keys

pub view Guide() {
  <section class="card stack screen-only" aria-label="How it works">
    <h2>"How it works"</h2>
    <p>
      <strong>"Spin slows a ball. "</strong>
      "A solid ball puts 2/7 of its motion into spinning, and a hollow one 2/5. So on the same slope the solid one wins, whatever they weigh."
    </p>
    <p>
      <strong>"A track can only push. "</strong>
      "A ball leaves wherever it would have to be pulled to stay on: too fast over a crest, or too slow at the top of a loop. A tube holds it in."
    </p>
    <p>
      <strong>"Leave a margin. "</strong>
      "These balls are 4 cm across. They roll without slipping, meet no air, and don't bounce when they land. Real ones do, so release from well inside the green, and try it before the last screw goes in."
    </p>
    <p>
      "The holes are 5 cm apart. Where tracks cross, one stands further out from the wall, so the balls never meet."
    </p>
    <details>
      <summary>"Keys"</summary>
      <p>
        "Tab to a bracket, and move it with the arrow keys. Enter goes from a bracket to its tools."
      </p>
      <shortcuts.Sheet commands={keys.commands}/>
    </details>
  </section>
}
