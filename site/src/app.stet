import widgets/dialog
import widgets/toasts
import widgets/tooltips
import ./map/panel { MapPanel }
import ./report/tables { DoorsTable, RoomsTable }
import ./report/verdict { Verdict }
import ./sidebar { Sidebar }
import ./toolbar { Toolbar }
import ./walk/corrections { Corrections }

view Page() {
  <div class="page">
    <Toolbar/>
    <main>
      <Sidebar/>
      <div class="results"><Verdict/><MapPanel/><RoomsTable/><DoorsTable/></div>
    </main>
    <footer>
      "The code here is a made-up sample. This page is no substitute for a real fire code or a fire risk assessment."
    </footer>
    <Corrections/>
    <dialog.ConfirmDialog/>
    <toasts.ToastList/>
    <tooltips.Tooltips/>
  </div>
}
