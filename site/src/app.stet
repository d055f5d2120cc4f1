import widgets/dialog
import widgets/toasts
import widgets/tooltips
import ./inspection
import ./map/panel { MapPanel }
import ./notices/door_notices { Notices }
import ./plans/plan { Plans }
import ./report/cautions { Cautions }
import ./report/prose { Prose }
import ./report/tables { DoorsTable, RoomsTable }
import ./report/trial { TriedChanges }
import ./report/verdict { NoVerdict, Verdict }
import ./report/wording
import ./sidebar { Sidebar }
import ./toolbar { Toolbar }
import ./walk/corrections { Corrections }

view Page() {
  <div class="page">
    <Toolbar/>
    if inspection.was_unreadable {
      <p class="alert warning" role="alert">
        "The floor that was saved here couldn't be read, so this is an example."
      </p>
    }
    <main>
      <Sidebar/>
      if door_notices.are_shown { <Notices/> }
      // It's only hidden, so that its tables stay in the order that they were put in.
      <div class="results" hidden={door_notices.are_shown}>
        <h2 class="print-only">{inspection.current.title}</h2>
        if inspection.is_settled { <Verdict/> } else { <NoVerdict/> }
        <TriedChanges/>
        <Cautions/>
        <MapPanel/>
        if inspection.is_settled { <RoomsTable/><DoorsTable/> }
        <Plans/>
      </div>
    </main>
    <footer>
      <p class="print-only"><Prose text={wording.code_summary(inspection.code)}/></p>
      <p>{wording.made_up_warning}</p>
    </footer>
    <Corrections/>
    <dialog.ConfirmDialog/>
    <toasts.ToastList/>
    <tooltips.Tooltips/>
  </div>
}
