// The report's two cautions, neither of which changes the limit.
import icons { Icon }
import ../inspection
import ../rules/close_doors
import ../rules/distant_exits
import ./prose { Prose }
import ./wording

pub view Cautions() {
  live distant = distant_exits.of_crowd(inspection.findings.network, inspection.findings.allowed)
    .map(found => wording.exits_are_distant(found, inspection.shown_floor, inspection.code))
  live close = close_doors.of_crowd(inspection.findings.network, inspection.findings.allowed)
    .map(found => wording.ways_out_are_close(found, inspection.shown_floor))

  <CautionList subject="distant exits" sentences={@distant}/>
  <CautionList subject="doors close together" sentences={@close}/>
}

view CautionList(subject: Str, sentences: List<Text>) {
  if not sentences.is_empty() {
    <section class="cautions report-card" aria-label="Cautions: {subject}">
      <h2><Icon name={icons.triangle_alert}/>"Caution: {subject}"</h2>
      <ul>
        for index, sentence in sentences key index { <li><Prose text={sentence}/></li> }
      </ul>
    </section>
  }
}
