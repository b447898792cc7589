// A short lesson, and the list of keys.
import widgets/dialog { Dialog }
import widgets/shortcuts
import ./commands

pub view Help(on.close) {
  <Dialog class="help" aria-label="How it works" on.close={on.close()}>
    <h2 tabindex="-1" autofocus>"How it works"</h2>
    <dl class="terms">
      <Term name="A+  A−">
        "Cylinder A’s outward and return strokes. Strokes in brackets are made together. Drag one, or focus it and press ← or →."
      </Term>
      <Term name="a0  a1">
        "The switches that A’s rod presses when it is in and when it is out. A rod that goes twice has a second pair, a0′ and a1′."
      </Term>
      <Term name="Trigger">
        "Each stroke is started by the switch that the stroke before it arrives at. A dot, as in Start·a0, means that both are needed. Start stays on for the whole cycle."
      </Term>
      <Term name="Pilot">
        "Cylinder A’s 5/2 valve is VA. Air on its left pilot, 14, joins port 1 to 4 and sends the rod out. Air on the right one, 12, joins 1 to 2 and brings it back. With neither, the valve stays where it was put."
      </Term>
      <Term name="Jam">
        "A switch can stay pressed long after it has done its job. If it is still holding one pilot when the other gets air, the valve can’t move."
      </Term>
      <Term name="Race">
        "Rods that share a step needn’t keep together. If one arrives before another has left, their switches may make up the trigger of a stroke that isn’t due."
      </Term>
      <Term name="Cascade">
        "The cycle is cut into groups, and only one group’s line has air at a time. A group’s last switch changes over to the next line, which takes the air from every switch left behind."
      </Term>
      <Term name="R1  R2">
        "Reversing valves change the line. They are 5/2 valves in a chain, one fewer than the groups. At 1→2, R1 feeds line II, R2 feeds line III, and so on. At 1→4 each passes the air down the chain, which ends in line I. A group’s trigger shifts one valve, and the next line resets it. Group I’s trigger resets the last."
      </Term>
      <Term name="SB+  SB−">
        "A shuttle valve lets either of two signals reach one pilot, which a rod that goes twice needs. Its ball seals the other inlet, where a tee would let the air escape."
      </Term>
    </dl>
    <h3>"Keys"</h3>
    <shortcuts.Sheet commands={commands.all}/>
    <footer><button class="primary" on.click={on.close()}>"Close"</button></footer>
  </Dialog>
}

view Term(name: Str, children: view()) {
  <dt>{name}</dt>
  <dd>children()</dd>
}
