import widgets/toasts { ToastList }
import widgets/tooltips { Tooltips }
import ./commands
import ./diagram/diagram { Diagram }
import ./help { Help }
import ./machine/machine { Machine }
import ./report/cure { Cure }
import ./report/findings { Findings }
import ./report/triggers { Triggers }
import ./sharing
import ./sheet/build_sheet { BuildSheet }
import ./toolbar { Toolbar }
import ./work

task follow_link { sharing.open_link() }

view Page() {
  <div class="page" class.under-sheet={build_sheet.is_open} on.keydown={commands.press(event)}>
    <header class="top">
      <img src="/icon.svg" alt="" width="36" height="36"/>
      <hgroup>
        <h1>"Cylinder Sequence Trainer"</h1>
        <p>"Draw the strokes, find where the air jams, and cure it."</p>
      </hgroup>
      <Toolbar/>
    </header>
    <main
      class.large={work.sequence.cylinders.size > 3}
      style.--cylinders={work.sequence.cylinders.size}
    >
      <div class="diagram"><Diagram/></div>
      <div class="machine"><Machine/></div>
      <div class="findings"><Findings/></div>
      <div class="cure"><Cure/></div>
      <div class="triggers"><Triggers/></div>
    </main>
    if commands.is_help_open { <Help on.close={commands.show_help(false)}/> }
    if build_sheet.is_open { <BuildSheet/> }
    <ToastList/>
    <Tooltips/>
  </div>
}
