import ./kettle_row { KettleRow }
import ./report { Report, Shares, on_the_clock }
import ./rules/kettles

pub view Scoreboard(report: Report) {
  <section class="scoreboard panel" aria-label="Scoreboard">
    <hgroup>
      <h1>"Everybody Wipes the Pole"</h1>
      <p>"No. {report.seed}, {report.layout.title}"</p>
      <Marks marks={kettles.marks_of(report.seed)}/>
      if report.has_auntie_helped { <p class="no-kettles">"Auntie steered: no kettles"</p> }
    </hgroup>
    <dl>
      <div><dt>"Sunset in"</dt><dd>{report.time_left()}</dd></div>
      <div><dt>"Clean shirts"</dt><dd>{report.clean_shirts.with_commas()}</dd></div>
      <div><dt>"Climbing"</dt><dd>{report.climbers.with_commas()}</dd></div>
      <div>
        <dt>"Footing"</dt><dd class="footing-{report.footing.name}">{report.footing.name}</dd>
      </div>
    </dl>
    <GreaseBar shares={report.grease}/>
  </section>
}

view Marks(marks: kettles.Marks) {
  <p class="marks">
    <KettleRow count={2}/>
    <b>{on_the_clock(marks.two)}</b>
    <KettleRow count={3}/>
    <b>{on_the_clock(marks.three)}</b>
  </p>
}

// The bar is always full, since the grease only ever moves.
view GreaseBar(shares: Shares) {
  <div class="grease-bar" aria-hidden="true">
    <span class="on-pole" style.width="{shares.pole}%"></span>
    <span class="on-people" style.width="{shares.people}%"></span>
    <span class="on-ground" style.width="{shares.ground}%"></span>
  </div>
  <p class="grease-key">
    "Grease on"
    <b class="on-pole">"pole {shares.pole}%"</b>
    <b class="on-people">"people {shares.people}%"</b>
    <b class="on-ground">"ground {shares.ground}%"</b>
  </p>
}
