// The first screen, which sets today's water beside the stretch's history.
import ../store
import ./layout { Layout }
import ./level_map { ClusterList, LevelMap }

view TodayScreen() at "/" in Layout {
  <title>"Today · Water Log"</title>

  stretch = store.stretch else return

  <h1>{stretch.name}</h1>
  <section class="card stack" aria-labelledby="map-title">
    <hgroup>
      <h2 id="map-title">"The river, level by level"</h2>
      <p>
        "Each square is runs with trouble, out of runs made. Trouble is a swim, a pin or a flip."
      </p>
    </hgroup>
    <LevelMap stretch={stretch}/>
    <ClusterList stretch={stretch}/>
  </section>
}
