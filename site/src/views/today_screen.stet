// The first screen, which sets today's water beside the stretch's history.
import ../crew { Conditions }
import ../day
import ../gauge
import ../logbook { Stretch }
import ../store
import ./banner { Banner }
import ./crew_board { CrewBoard }
import ./day_notes { DayNotes }
import ./layout { Layout }
import ./level_map { ClusterList, LevelMap }

view TodayScreen() at "/" in Layout {
  <title>"Today · Water Log"</title>
  if store.stretch is some(stretch) { <Briefing key={stretch.id} stretch={stretch}/> }
}

view Briefing(stretch: Stretch) {
  live level = gauge.today

  <Banner stretch={stretch} level={@level}/>
  <div class="briefing">
    <section class="card stack" aria-labelledby="map-title">
      <hgroup>
        <h2 id="map-title">"The river, level by level"</h2>
        <p>"Runs with a swim, a pin or a flip, out of runs made."</p>
      </hgroup>
      <LevelMap stretch={stretch} level={@level}/>
      <ClusterList stretch={stretch}/>
    </section>
    <div class="stack">
      if @level is some(level) {
        <CrewBoard conditions={Conditions { stretch, level, today: day.today }}/>
      } else {
        <p class="empty">"Today's crew appears here once there's a reading."</p>
      }
    </div>
  </div>
  if @level is some(level) { <DayNotes stretch={stretch} level={level}/> }
}
