// The report of a trial, or of two side by side.
import ../../trial/comparison { Comparison }
import ../../trial/findings { Findings }
import ../dialogs/popup { Popup }
import ../trials/trials { Tried }
import ./differences { Differences }
import ./lines { Lines }
import ./pairs { Pairs }
import ./scale { Scale }
import ./totals { Heading, Total }

pub view Report() {
  if trials.tried is [only] {
    <Popup title="{only.source.title()}, on trial" is_wide={true}>
      <p class="lead">"The same 1,000 travelers make every trial, on a Friday from midnight."</p>
      <Changed done={only}/>
      <Totals found={only.findings}/>
      <Details tried={[only]}/>
    </Popup>
  } else if trials.tried is [first, second] {
    <Popup title="Two maps compared" is_wide={true}>
      <div class="sides">
        for k, done in trials.tried key k { <Side index={k} done={done}/> }
      </div>
      <ul class="sentences">
        for sentence in Comparison(first.findings.fates, second.findings.fates).sentences() {
          <li>{sentence}</li>
        }
      </ul>
      for k, done in trials.tried key k { <Changed done={done}/> }
      <section>
        <h3>
          "The totals"
          <small>
            "Times here are for all who went on each map, who may not be the same people."
          </small>
        </h3>
        <Differences first={first.findings} second={second.findings}/>
      </section>
      <Details tried={trials.tried}/>
    </Popup>
  }
}

view Side(index: Size, done: Tried) {
  <p class="side">
    <small>
      if index == 0 { "First " } else { "Second " }
    </small>
    {done.source.title()}
  </p>
}

view Changed(done: Tried) {
  if trials.has_changed(done) {
    <p class="alert warning changed">
      "{done.source.title()} has changed since this trial. The report is of the map as it was."
    </p>
  }
}

view Totals(found: Findings) {
  <div class="totals">
    for heading in Heading.all {
      <section>
        <h3>{heading.title}</h3>
        <dl>
          for total in Total.all if total.heading == heading {
            <div class={total.name}><dt>{total.title}</dt><dd>{total.figure(found)}</dd></div>
          }
        </dl>
      </section>
    }
  </div>
}

view Details(tried: [Tried]) {
  live shared = Scale(tried.flat_map(it => it.findings.oases))

  <section>
    <h3>
      "The oases, by time in line"
      <small>"Each chart has the most cars in line in each hour, and all have one scale."</small>
    </h3>
    <div class="sides">
      for k, done in tried key k {
        <div>
          if tried.size > 1 { <Side index={k} done={done}/> }
          <Lines oases={done.findings.oases} shared={@shared}/>
        </div>
      }
    </div>
  </section>
  <section>
    <h3>
      "Each pair of towns"
      <small>"How many arrived, either way, and how many stayed home for each reason."</small>
    </h3>
    <div class="sides roomy">
      for k, done in tried key k {
        <div>
          if tried.size > 1 { <Side index={k} done={done}/> }
          <Pairs pairs={done.findings.pairs} label="Pairs of towns: {done.source.title()}"/>
        </div>
      }
    </div>
  </section>
}
