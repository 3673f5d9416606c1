// Draws how much of a trim had been used as the costumes were finished, and where that's heading.
// The drawing is a square from 0 to 100 that's stretched to fit, and its labels are HTML, so that
// they stay readable on a phone.
import ../../share/amounts { Unit }
import ../../share/forecast { Standing }
import ../../src/trim_report { Milestone }

data Point { x: F64, y: F64 }
data Scale { costumes: Int, amount: Int }

fn Scale.point(self, costume: F64, amount: F64) -> Point {
  Point { x: 100.0 * costume / F64(@costumes), y: 100.0 - 100.0 * amount / F64(@amount) }
}

fn Scale.at(self, costume: Int, amount: Int) -> Point { @point(F64(costume), F64(amount)) }

// Where the real pace leads, which is to the end of the supply or else to the last costume.
fn Scale.heading(self, standing: Standing) -> Point {
  pace = standing.pace()
  each = F64(pace.amount) / F64(pace.costumes)
  more = min(F64(standing.left()), F64(standing.in_store) / each)
  @point(F64(standing.finished) + more, F64(standing.used) + more * each)
}

fn line(points: [Point]) -> Text {
  points.map(point => "{point.x.to_fixed(1)},{point.y.to_fixed(1)}").join(" ")
}

pub view UseChart(unit: Unit, standing: Standing, history: List<Milestone>) {
  live supply = standing.used + standing.in_store

  // The prototype's line starts here. More can count than was used, if an older draw is struck out.
  live left_out = Milestone {
    finished: standing.finished - standing.measured,
    used: max(0, standing.used - standing.measured_use),
  }

  live planned = @left_out.used + standing.prototype * (standing.copies - @left_out.finished)
  live scale = Scale {
    costumes: max(1, standing.copies),
    amount: max(max(1, @planned), max(@supply, history.map(it => it.used).max() else 0)),
  }

  live now = @scale.at(standing.finished, standing.used)
  live heading = @scale.heading(standing)
  live supply_y = @scale.at(0, @supply).y
  live runs_out_at = standing.runs_out_at(standing.pace())

  <figure class.short={@runs_out_at is not none}>
    <div class="plot">
      <svg
        viewBox="0 0 100 100"
        preserveAspectRatio="none"
        role="img"
        aria-label="Use against costumes finished"
      >
        <polyline
          class="supply"
          points={line([@scale.at(0, @supply), @scale.at(standing.copies, @supply)])}
        />
        <polyline
          class="planned"
          points={line([
            @scale.at(@left_out.finished, @left_out.used),
            @scale.at(standing.copies, @planned),
          ])}
        />
        if @runs_out_at is not none and standing.suggested() is some(each) {
          <polyline
            class="rationed"
            points={line([
              @now,
              @scale.at(standing.copies, standing.used + each * standing.left()),
            ])}
          />
        }
        <polyline class="heading" points={line([@now, @heading])}/>
        <polyline class="real" points={line(history.map(it => @scale.at(it.finished, it.used)))}/>
      </svg>
      <span class="supply-label" style.top="{@supply_y}%">"Supply: {unit.show(@supply)}"</span>
      <span class="dot" style.left="{@now.x}%" style.top="{@now.y}%"></span>
      if @runs_out_at is some(costume) {
        <span class="dot last" style.left="{@heading.x}%" style.top="{@heading.y}%"></span>
        <span
          class="run-out"
          class.early={@heading.x < 55.0}
          style.left="{@heading.x}%"
          style.top="{@heading.y}%"
        >
          "Costume {costume.with_commas()}"
        </span>
      }
    </div>
    <div class="axis muted">
      <span>"0"</span><span>"Costumes finished"</span><span>{standing.copies.with_commas()}</span>
    </div>
    <figcaption class="muted">
      <span><i class="real"></i>"Used so far"</span>
      <span><i class="heading"></i>"At this pace"</span>
      if @runs_out_at is not none {
        <span><i class="rationed"></i>"With the suggested amount"</span>
      }
      <span><i class="planned"></i>"Like the prototype"</span>
    </figcaption>
  </figure>
}
