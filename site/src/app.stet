import widgets/toasts { ToastList }
import widgets/tooltips { Tooltips }
import ./diagram/diagram { Diagram }
import ./diagram/hand
import ./machine/machine { Machine }
import ./report/cure { Cure }
import ./report/findings { Findings }
import ./report/triggers { Triggers }
import ./sharing
import ./toolbar { Toolbar }
import ./work

task follow_link { sharing.open_link() }

view Page() {
  <div class="page" on.keydown.escape={hand.abandon()}>
    <header class="top">
      <img src="/icon.svg" alt="" width="36" height="36"/>
      <hgroup>
        <h1>"Cylinder Sequence Trainer"</h1>
        <p>"Draw the strokes, find where the air jams, and cure it."</p>
      </hgroup>
      <Toolbar/>
    </header>
    <main class.large={work.sequence.cylinders.size > 3}>
      <div class="diagram"><Diagram/></div>
      <div class="machine"><Machine/></div>
      <div class="findings"><Findings/></div>
      <div class="cure"><Cure/></div>
      <div class="triggers"><Triggers/></div>
    </main>
    <ToastList/>
    <Tooltips/>
  </div>
}
