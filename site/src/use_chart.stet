// Draws how much of a trim had been used as the costumes were finished, and where that's heading.
// The drawing is a square from 0 to 100 that's stretched to fit, and its labels are HTML, so that
// they stay readable on a phone.
import ../../share/amounts { Unit }
import ../../share/forecast { Shares, Standing, at_amount, at_pace }
import ../../src/trim_report { Milestone }

data Point { x: F64, y: F64 }
data Scale { costumes: Int, amount: Int }

fn Scale.point(self, costume: F64, amount: F64) -> Point {
  Point { x: 100.0 * costume / F64(@costumes), y: 100.0 - 100.0 * amount / F64(@amount) }
}

fn Scale.at(self, costume: Int, amount: Int) -> Point { @point(F64(costume), F64(amount)) }

// Where it leads if each costume takes its share, which is to the end of the supply or else to the
// last costume. What batches hold is already drawn, so the line is level while that lasts.
fn Scale.ahead(self, standing: Standing, shares: Shares) -> List<Point> {
  (finished, used, left) = (F64(standing.finished), F64(standing.used), F64(standing.left()))
  per = F64(shares.per)
  (each, held) = (F64(shares.needs) / per, F64(standing.parts_held(shares)) / per)
  var points: List<Point> = [@point(finished, used)]
  if held > 0.0 { points.push(@point(finished + held / each, used)) }
  more = if shares.needs == 0 { left } else { min(left, (F64(standing.in_store) + held) / each) }
  points.push(@point(finished + more, used + more * each - held))
  points
}

fn line(points: [Point]) -> Text {
  points.map(point => "{point.x.to_fixed(1)},{point.y.to_fixed(1)}").join(" ")
}

pub view UseChart(unit: Unit, standing: Standing, history: List<Milestone>) {
  live supply = standing.used + standing.in_store

  // The prototype's line starts here. What batches hold is for the costumes on that line, so it
  // isn't left out. More can count than was used, if an older draw is struck out.
  live left_out = Milestone {
    finished: standing.finished - standing.measured,
    used: max(
      0,
      standing.used - standing.measured_use - standing.in_batches(standing.prototype_pace()),
    ),
  }

  live planned = @left_out.used + standing.prototype * (standing.copies - @left_out.finished)
  live scale = Scale {
    costumes: max(1, standing.copies),
    amount: max(max(1, @planned), max(@supply, history.map(it => it.used).max() else 0)),
  }

  live now = @scale.at(standing.finished, standing.used)
  live at_this_pace = @scale.ahead(standing, at_pace(standing.pace()))
  live heading = @at_this_pace[@at_this_pace.size - 1]
  live supply_y = @scale.at(0, @supply).y
  live runs_out_at = standing.runs_out_at(standing.pace())

  <figure class.short={@runs_out_at is not none}>
    <div class="plot">
      <svg
        viewBox="0 0 100 100"
        preserveAspectRatio="none"
        role="img"
        aria-label="Use against costumes finished"
      >
        <polyline
          class="supply"
          points={line([@scale.at(0, @supply), @scale.at(standing.copies, @supply)])}
        />
        <polyline
          class="planned"
          points={line([
            @scale.at(@left_out.finished, @left_out.used),
            @scale.at(standing.copies, @planned),
          ])}
        />
        if @runs_out_at is not none and standing.suggested() is some(each) {
          <polyline class="rationed" points={line(@scale.ahead(standing, at_amount(each)))}/>
        }
        <polyline class="heading" points={line(@at_this_pace)}/>
        <polyline class="real" points={line(history.map(it => @scale.at(it.finished, it.used)))}/>
      </svg>
      <span class="supply-label" style.top="{@supply_y}%">"Supply: {unit.show(@supply)}"</span>
      <span class="dot" style.left="{@now.x}%" style.top="{@now.y}%"></span>
      if @runs_out_at is some(costume) {
        <span class="dot last" style.left="{@heading.x}%" style.top="{@heading.y}%"></span>
        <span
          class="run-out"
          class.early={@heading.x < 55.0}
          style.left="{@heading.x}%"
          style.top="{@heading.y}%"
        >
          "Costume {costume.with_commas()}"
        </span>
      }
    </div>
    <div class="axis muted">
      <span>"0"</span><span>"Costumes finished"</span><span>{standing.copies.with_commas()}</span>
    </div>
    <figcaption class="muted">
      <span><i class="real"></i>"Used so far"</span>
      <span><i class="heading"></i>"At this pace"</span>
      if @runs_out_at is not none {
        <span><i class="rationed"></i>"With the suggested amount"</span>
      }
      <span><i class="planned"></i>"Like the prototype"</span>
    </figcaption>
  </figure>
}
