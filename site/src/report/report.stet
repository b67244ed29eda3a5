// The report, which has one caption for each scene.
import ../state/case_file
import ../story/script { Scene }
import ./conclusions
import ./evidence
import ./opening
import ./suspects

pub view Report() {
  <article id="report">
    for scene in Scene.all {
      <section id="scene-{scene.name}" class.on-foot={scene.on_foot}>
        <div class="caption"><Caption scene={scene}/></div>
      </section>
    }
  </article>
}

view Caption(scene: Scene) {
  match scene {
    :title => <opening.Title/>
    :terms => <opening.Terms/>
    :declarations => <opening.Declarations/>
    :waiting => <opening.Waiting/>
    :sunset => <opening.Sunset/>
    :supper => <opening.Supper/>
    :discrepancy => <opening.Discrepancy/>
    :dates_declared => <evidence.DatesDeclared/>
    :dates_counted => <evidence.DatesCounted/>
    :first_lead => <suspects.FalseLead lead={case_file.findings.false_leads[0]}/>
    :ribbons => <evidence.Ribbons/>
    :pots => <evidence.Pots/>
    :second_lead => <suspects.FalseLead lead={case_file.findings.false_leads[1]}/>
    :bread => <evidence.Bread/>
    :third_lead => <suspects.FalseLead lead={case_file.findings.false_leads[2]}/>
    :fourth_lead => <suspects.FalseLead lead={case_file.findings.false_leads[3]}/>
    :invitation => <suspects.Invitation/>
    :elimination => <suspects.Elimination/>
    :loose_ends => <suspects.LooseEnds/>
    :finding => <conclusions.Finding/>
    :accounts => <conclusions.Accounts/>
    :recommendations => <conclusions.Recommendations/>
  }
}
