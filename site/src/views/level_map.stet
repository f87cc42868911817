// The stretch's history as one picture. Water rises up the page, and the rapids run across it.
import ../bands
import ../clusters
import ../evidence { Evidence }
import ../levels { Level, Range }
import ../logbook { Stretch }
import ../staff { Staff }
import ../store
import ./figures { GradeMark, Heat, heat }
import ./staff_gauge { StaffGauge }

pub view LevelMap(stretch: Stretch, level: Level?, on.try_level: Level) {
  live cut = bands.cut(store.book.trips, stretch)
  live staff = Staff { bands: @cut, band_height: stretch.band_height }

  <div class="scroller">
    <div
      class="frame"
      class.long-labels={stretch.band_height >= 10}
      style.--rapids="{stretch.rapids.size}"
      style.--rows="{@cut.size}"
    >
      <div class="overhang">
        <p><span>"Some rapids are out of view. Slide the map sideways for more."</span></p>
      </div>
      <table class="map" aria-label="Trouble by level and rapid">
        <MapHeader stretch={stretch}/>
        <tbody class="similar">
          if level is some(shown) {
            <MapRow stretch={stretch} range={stretch.similar_to(shown)} label="Similar water"/>
          } else {
            <tr>
              <th scope="row" class="level">"Similar water"</th>
              <td class="muted" colspan={stretch.rapids.size}>
                <span>"Waiting for today's reading"</span>
              </td>
            </tr>
          }
        </tbody>
        <tbody class="bands">
          for band in @cut.reversed() key band.low {
            <MapRow
              stretch={stretch}
              range={band}
              label={bands.label(band, stretch)}
              class.here={level is some(shown) and band.has(shown)}
            />
          }
        </tbody>
      </table>
      if @cut.size > 1 {
        <StaffGauge
          staff={@staff}
          stretch={stretch}
          level={level}
          on.try_level={on.try_level(value)}
        />
      }
    </div>
  </div>
  <ul class="legend" aria-label="Key">
    for shade in Heat.all {
      <li><span class="swatch heat-{shade.name}"></span>{shade.label}</li>
    }
  </ul>
}

view MapHeader(stretch: Stretch) {
  <thead>
    <tr>
      <th scope="col"><span class="sr-only">"Level"</span></th>
      for rapid in stretch.rapids {
        <th scope="col">
          <a class="name" href="/rapids/{rapid.id}">{rapid.name}</a>" "
          <GradeMark grade={rapid.grade}/>
        </th>
      }
    </tr>
  </thead>
}

view MapRow(stretch: Stretch, range: Range, label: Str, ...tr) {
  live trips = evidence.count_trips(store.book.trips, stretch, range)

  <tr ...>
    <th scope="row" class="level">
      {label}" "
      if @trips > 0 { <small>{@trips.with_noun("trip", "trips")}</small> }
    </th>
    if @trips == 0 {
      <td class="heat-unknown" colspan={stretch.rapids.size}>
        <span>"Unknown: no trips on record"</span>
      </td>
    } else {
      for rapid in stretch.rapids {
        found = evidence.at_rapid(store.book.trips, stretch, rapid.id, range)
        <Square found={found} place="{rapid.name}, {label}"/>
      }
    }
  </tr>
}

view Square(found: Evidence, place: Str) {
  <td class="heat-{heat(found).name}" data-tip="{place}: {found.text()}">
    if found is :counted(tally) {
      <span><b>"{tally.trouble}"</b>"/{tally.runs}"</span>
    } else {
      <small>{found.text()}</small>
    }
  </td>
}

pub view ClusterList(stretch: Stretch) {
  live found = clusters.on_stretch(store.book.trips, stretch)

  <section class="stack" aria-labelledby="clusters-title">
    <h2 id="clusters-title">"Where trouble clusters"</h2>
    if @found.is_empty() {
      <p class="muted">
        "Nowhere so far. It takes two mishaps, and trouble on at least a quarter of the runs."
      </p>
    }

    <ul class="clusters">
      for cluster in @found key (cluster.rapid.id, cluster.range.low) {
        <li class="card">
          <a href="/rapids/{cluster.rapid.id}"><b>{cluster.rapid.name}</b></a>" "
          <span>{bands.label(cluster.range, stretch)}</span>" "
          <small>"Trouble on {cluster.tally.text()}"</small>
        </li>
      }
    </ul>
  </section>
}
