// One trim's row in the forecast.
import ../../share/forecast { Standing }
import ../../src/overview { TrimStanding }
import ./figures { EachCanHave, InBatches, OnTables, RealPace, Verdict }
import ./swatch { TrimLink }

pub view RunwayRow(row: TrimStanding) {
  live unit = row.trim.unit
  live standing = row.standing

  <li class="runway-row" data-outlook={@standing.outlook().name}>
    <div class="reach">
      <div class="row">
        <TrimLink trim={row.trim}/>
        <span class="end"><Verdict standing={@standing}/></span>
      </div>
      <Runway standing={@standing}/>
    </div>
    <dl class="figures">
      <div>
        <dt>"In the store"</dt>
        <dd>
          {@unit.show(@standing.in_store)}
          <InBatches unit={@unit} standing={@standing}/>
          <OnTables unit={@unit} standing={@standing}/>
        </dd>
      </div>
      <div><dt>"Prototype"</dt><dd>{@unit.show(@standing.prototype)}</dd></div>
      <div>
        <dt>"Real pace"</dt>
        <dd>
          <RealPace unit={@unit} pace={@standing.real_pace()} prototype={@standing.prototype}/>
        </dd>
      </div>
      <div class="suggested">
        <dt>"Each can have"</dt>
        <dd><EachCanHave unit={@unit} standing={@standing}/></dd>
      </div>
    </dl>
  </li>
}

// A bar from the first costume to the last: those that are finished, those that the store and the
// batches cover, and those that would go without.
view Runway(standing: Standing) {
  live reach =
    standing.runs_out_at(standing.pace()).map(costume => costume - 1) else standing.copies
  live covered = @reach - standing.finished
  live bare = standing.copies - @reach

  <div
    class="runway"
    role="img"
    aria-label="{standing.finished} finished, {@covered} covered, {@bare} without"
  >
    if standing.finished > 0 {
      <span class="finished" style.flex-grow="{standing.finished}"></span>
    }
    if @covered > 0 { <span class="covered" style.flex-grow="{@covered}"></span> }
    if @bare > 0 { <span class="bare" style.flex-grow="{@bare}"></span> }
  </div>
}

pub view RunwayLegend(has_batches: Bool) {
  <p class="legend muted" aria-hidden="true">
    <span><i class="finished"></i>"Finished"</span>
    <span>
      <i class="covered"></i>
      if has_batches { "Covered by the store and batches" } else { "Covered by the store" }
    </span>
    <span><i class="bare"></i>"Would go without"</span>
  </p>
}
