// What the page takes into account, what it leaves out, and its keys.
import widgets/shortcuts
import ./keys

pub view Guide() {
  <section class="card stack screen-only" aria-label="How it works">
    <h2>"How it works"</h2>
    <p>
      <strong>"Spin slows a ball. "</strong>
      "A solid ball puts 2/7 of its motion into spinning, and a hollow one 2/5. So on the same slope, with the same rolling resistance, the solid one wins, whatever they weigh. On a measured track each has its own resistance, and the hollow one can win."
    </p>
    <p>
      <strong>"A track can only push. "</strong>
      "A ball leaves wherever it would have to be pulled to stay on: too fast over a crest, or too slow at the top of a loop. A tube holds it in, and a ball that falls out of one keeps its own spin."
    </p>
    <p>
      <strong>"Changing walls costs speed. "</strong>
      "A ball that goes from a tube's floor to its roof is spinning the wrong way for it. It skids until its spin matches its speed, and the rubbing takes energy. A release can still work with a skid."
    </p>
    <p>
      <strong>"The holes say where to let go. "</strong>
      "Every centimeter is tried, from bracket 1 until a stretch ends at a higher hole, and on for as long as the track falls, but never across a gap. Where the track bows uphill, a ball rolls back."
    </p>
    <p>
      <strong>"Measure your own track. "</strong>
      "Time the balls down a test ramp. A ball's likely rolling resistance gives its mean time, and it races at that. Its least gives its quickest time less 0.1 s, but is never below zero, and its most gives its slowest plus 0.1 s. On the other surfaces, the least is half the likely one, and the most is double."
    </p>
    <p>
      <strong>"Leave a margin. "</strong>
      "A release is safe if it works at the least, the likely and the most resistance, and so does each centimeter for 3 cm on both sides. It can't be inside a tube, where no hand reaches, or in the last 3 cm that are tried. Only those three resistances are tried, so a safe release could still fail at one between them."
    </p>
    <p>
      <strong>"Try it for real. "</strong>
      "These balls are 4 cm across. They roll without slipping while they keep to one wall, meet no air, and don't bounce when they land. Real ones do, so release from a safe range, and try it before the last screw goes in."
    </p>
    <p>
      "The holes are 5 cm apart. Where tracks cross, one stands further out from the wall, so the balls never meet."
    </p>
    <details>
      <summary>"Keys"</summary>
      <p>
        "Tab to a bracket, and move it with the arrow keys. Enter goes from a bracket to its tools."
      </p>
      <shortcuts.Sheet commands={keys.commands}/>
    </details>
  </section>
}
