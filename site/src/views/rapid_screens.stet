// A picture of each rapid as the water rises: all of them side by side, and then one with its
// notes.
import ../bands
import ../clusters
import ../gauge
import ../logbook { Rapid, Stretch }
import ../notes
import ../profile { Layer }
import ../store
import ./day_notes { Byline }
import ./figures { GradeMark, OutcomeKey, OutcomeTag }
import ./layout { Layout }

view RapidsScreen() at "/rapids" in Layout {
  if store.stretch is some(stretch) { <Gallery stretch={stretch}/> }
}

// Choosing another stretch leaves this rapid behind, so that stretch's own are shown.
view RapidScreen(id: Text) at "/rapids/{id}" in Layout {
  stretch = store.stretch else return

  if stretch.rapids.first_where(it => it.id == id) is some(rapid) {
    <Portrait stretch={stretch} rapid={rapid}/>
  } else {
    <Gallery stretch={stretch}/>
  }
}

view Gallery(stretch: Stretch) {
  <title>"Rapids · Water Log"</title>
  <header>
    <hgroup>
      <h1>"Rapids"</h1>
      <p>"{stretch.name}, from the top down. Today's level is shaded."</p>
    </hgroup>
    <OutcomeKey outcomes={profile.outcomes}/>
  </header>
  <div class="gallery">
    for rapid in stretch.rapids {
      <section class="card stack">
        <hgroup>
          <h2><a href="/rapids/{rapid.id}">{rapid.name}</a>" "<GradeMark grade={rapid.grade}/></h2>
          <p class="verdict">{verdict(stretch, rapid)}</p>
        </hgroup>
        <Layers stretch={stretch} rapid={rapid} shows_notes={false}/>
      </section>
    }
  </div>
}

view Portrait(stretch: Stretch, rapid: Rapid) {
  <title>"{rapid.name} · Water Log"</title>
  <nav class="row" aria-label="Rapids on {stretch.name}">
    for other in stretch.rapids {
      <a
        class="button small"
        class.primary={other.id == rapid.id}
        href="/rapids/{other.id}"
        aria-current={if other.id == rapid.id { "page" }}
      >
        {other.name}
      </a>
    }
  </nav>
  <header>
    <hgroup>
      <h1>{rapid.name}" "<GradeMark grade={rapid.grade}/></h1>
      <p class="verdict">{verdict(stretch, rapid)}</p>
    </hgroup>
    <OutcomeKey outcomes={profile.outcomes}/>
  </header>
  <div class="card portrait"><Layers stretch={stretch} rapid={rapid} shows_notes={true}/></div>
}

fn verdict(stretch: Stretch, rapid: Rapid) -> Text {
  found = clusters.at_rapid(store.book.trips, stretch, rapid)
  if found.is_empty() { return "No cluster of trouble so far." }
  places = found.map(it => "{bands.label(it.range, stretch)} ({it.tally.text()})")
  "Trouble clusters at {places.join(" and ")}."
}

view Layers(stretch: Stretch, rapid: Rapid, shows_notes: Bool) {
  live layers = profile.layers(store.book.trips, stretch, rapid)
  live longest = @layers.map(layer => layer.boats()).max() else 0

  <ol class="layers" aria-label="Trouble at {rapid.name}, by level">
    <li class="captions" aria-hidden="true">
      <span>"Level"</span><span>"Boats"</span><span>"Trouble"</span>
    </li>
    for layer in @layers key layer.band.low {
      is_today = gauge.today is some(level) and layer.band.has(level)
      <li class.today={is_today}>
        <span class="band">
          {bands.label(layer.band, stretch)}
          if is_today { <span class.sr-only={not shows_notes}>" (today)"</span> }
        </span>
        <Bar layer={layer} longest={@longest}/>
        <span class="tally">
          if layer.found is :counted(tally) { {tally.text()} } else { {layer.found.text()} }
        </span>
        if shows_notes and layer.found is not :unknown {
          <Details layer={layer} stretch={stretch} rapid={rapid}/>
        }
      </li>
    }
  </ol>
}

fn share_words(layer: Layer) -> Text {
  var sentences = List<Text>()
  if layer.found is :counted(tally) {
    runs = layer.shares.filter(share => share.outcome.is_run)
    counts = runs.map(share => "{share.outcome.name} {share.count}").join(", ")
    sentences.push("Of {tally.runs.with_noun("run", "runs")}: {counts}.")
  }

  if layer.shares.first_where(it => it.outcome == :portaged) is some(share) {
    sentences.push("Portaged by {share.count.with_noun("boat", "boats")}.")
  }

  sentences.join(" ")
}

view Bar(layer: Layer, longest: Int) {
  <span
    class="bar"
    class.heat-unknown={layer.found is :unknown}
    data-tip={if layer.boats() > 0 { share_words(layer) }}
  >
    for share in layer.shares {
      width = F64(share.count) * 100.0 / F64(longest)
      <span class="outcome-{share.outcome.name}" style.width="{width.round_to(1)}%"></span>
    }
  </span>
}

view Details(layer: Layer, stretch: Stretch, rapid: Rapid) {
  <div class="details">
    <small class="muted shares">{share_words(layer)}</small>
    for trip in layer.remarked {
      remark = notes.remark_on(trip, rapid) else continue
      <div class="remark">
        <blockquote>{remark.text}</blockquote>
        <div class="row">
          <OutcomeTag outcome={remark.outcome}/><Byline trip={trip} stretch={stretch}/>
        </div>
      </div>
    }
  </div>
}
