// The first screen, which sets today's water beside the stretch's history.
import ../crew { Conditions }
import ../day
import ../gauge
import ../levels { Level }
import ../logbook { Stretch }
import ../store
import ./banner { Banner }
import ./crew_board { CrewBoard }
import ./day_notes { DayNotes }
import ./layout { Layout }
import ./level_map { ClusterList, LevelMap }

view TodayScreen() at "/" in Layout {
  <title>"Today · Water Log"</title>
  if store.stretch is some(stretch) { <Briefing key={stretch.id} stretch={stretch}/> }
}

view Briefing(stretch: Stretch) {
  // A level that's only being tried is forgotten on leaving, and whenever there's a new reading.
  var tried: Level? = none
  live level = if @tried is none { gauge.today } else { @tried }

  task follow_reading {
    restart on gauge.today

    @tried = none
  }

  <Banner stretch={stretch} level={@level}/>
  <div class="briefing">
    <section class="card stack" aria-labelledby="map-title">
      <hgroup>
        <h2 id="map-title">"The river, level by level"</h2>
        <p>
          "Runs with a swim, a pin or a flip, out of runs made. "
          if store.book.trips.any(trip => trip.stretch_id == stretch.id) {
            "Drag the gauge to try another level."
          } else {
            "Log a trip to begin the picture."
          }
        </p>
      </hgroup>
      <LevelMap stretch={stretch} level={@level} on.try_level={@tried = value}/>
    </section>
    <div class="stack">
      if @level is some(level) {
        <CrewBoard conditions={Conditions { stretch, level, today: day.today }}/>
      } else {
        <p class="card empty">"Today's crew appears here once there's a reading."</p>
      }
    </div>
  </div>
  <ClusterList stretch={stretch}/>
  if @level is some(level) { <DayNotes stretch={stretch} level={level}/> }
  if @tried is some(tried) and @tried != gauge.today {
    <div class="what-if dark" role="group" aria-label="Trying another level">
      <b>"What if it read {stretch.unit.show(tried)}?"</b>
      <button class="small" on.click={gauge.record(tried)}>"Make it today's reading"</button>
      <button class="small primary" on.click={@tried = none}>"Back to today"</button>
    </div>
  }
}
