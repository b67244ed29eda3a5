// The report, which has one caption for each scene.
import ../story/script { Scene }
import ./evidence
import ./opening

pub view Report() {
  <article id="report">
    for scene in Scene.all {
      <section id="scene-{scene.name}">
        <div class="caption"><Caption scene={scene}/></div>
      </section>
    }
  </article>
}

view Caption(scene: Scene) {
  match scene {
    :title => <opening.Title/>
    :terms => <opening.Terms/>
    :declarations => <opening.Declarations/>
    :waiting => <opening.Waiting/>
    :sunset => <opening.Sunset/>
    :supper => <opening.Supper/>
    :discrepancy => <opening.Discrepancy/>
    :dates_declared => <evidence.DatesDeclared/>
    :dates_counted => <evidence.DatesCounted/>
    :ribbons => <evidence.Ribbons/>
    :pots => <evidence.Pots/>
    :bread => <evidence.Bread/>
  }
}
