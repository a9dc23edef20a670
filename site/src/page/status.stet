// The clock, and where the tins are.
import ../clock
import ../report { Report }

pub view Status(report: Report) {
  census = report.census
  tally = report.tally

  <section class="panel status-panel" aria-label="The day so far">
    <header>
      <strong class="clock">{clock.text(report.tick)}</strong>
      <div class="lapses">
        if tally.missed > 0 {
          <span class="missed">"{tally.missed.with_commas()} missed"</span>
        }
        if tally.late > 0 { <span class="late">"{tally.late.with_commas()} late"</span> }
      </div>
      <span class="muted">"Day {clock.day(report.tick)}"</span>
    </header>
    <div class="shares" aria-hidden="true">
      <span class="home" style.flex-grow="{census.at_home}"></span>
      <span class="moving" style.flex-grow="{census.on_the_way}"></span>
      <span class="desk" style.flex-grow="{census.at_desks}"></span>
      <span class="stuck" style.flex-grow="{census.cut_off}"></span>
    </div>
    <dl>
      <Figure class="home" name="In kitchens" count={census.at_home}/>
      <Figure class="moving" name="On the way" count={census.on_the_way}/>
      <Figure class="desk" name="At desks" count={census.at_desks}/>
      <Figure class="stuck" name="Cut off" count={census.cut_off}/>
      <Figure name="On time" count={tally.on_time}/>
      <Figure name="Crates opened" count={report.score.opened}/>
      <Figure name="Passed on shut" count={report.score.passed}/>
      <Figure name="Longest code" count={report.longest_code}/>
    </dl>
  </section>
}

view Figure(name: Str, count: Int, ...div) {
  <div class.nothing={count == 0} ...><dt>{name}</dt><dd>{count.with_commas()}</dd></div>
}
