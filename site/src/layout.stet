import icons { Icon }
import router
import widgets/dialog
import widgets/toasts
import widgets/tooltips
import ./parts/saving { UnsavedNotice }
import ./plant

pub view Layout(children: view()) {
  live section = router.segments().first() else "gauges"

  <div class="shell">
    <header>
      <a class="brand" href="/"><Icon name={icons.gauge}/>"Instrument Drift History"</a>
      <nav>
        <a href="/" aria-current={if @section == "gauges" { "page" }}>
          <Icon name={icons.calendar_clock}/>"Schedule"
        </a>
        <a href="/models" aria-current={if @section == "models" { "page" }}>
          <Icon name={icons.chart_scatter}/>"Models"
        </a>
        <a href="/reviews" aria-current={if @section == "reviews" { "page" }}>
          <Icon name={icons.clipboard_check}/>"Reviews"
        </a>
        <a href="/data" aria-current={if @section == "data" { "page" }}>
          <Icon name={icons.database}/>"Data"
        </a>
      </nav>
    </header>
    <main class="flow">
      <Notices/>
      if plant.is_loading {
        <p class="muted" role="status">"Opening the log…"</p>
      } else {
        children()
      }
    </main>
    <dialog.ConfirmDialog/>
    <toasts.ToastList/>
    <tooltips.Tooltips delay={80ms}/>
  </div>
}

action ask_to_remove_sample() {
  skip if running

  detail = "The made-up gauges will go, with anything that you logged on them. Gauges that you added will stay."
  if await dialog.confirm(
    "Remove the sample plant?",
    detail: detail,
    accept: "Remove",
    is_destructive: true,
  ) {
    plant.remove_sample() catch refusal { return saving.report("{refusal}") }
    router.push("/")
  }
}

view Notices() {
  <UnsavedNotice/>
  if plant.is_unavailable {
    <p class="alert danger" role="alert">
      "This browser won't keep the log, so it will be lost when the tab closes."
    </p>
  }
  if not plant.unreadable_tags.is_empty() {
    tags = plant.unreadable_tags.join(", ")
    <p class="alert danger" role="alert">
      "These saved gauges can't be read, and are missing from every list: {tags}."
    </p>
  }
  if plant.has_sample {
    <p class="sample-notice">
      <Icon name={icons.flask_conical}/>
      "This is a sample plant, with made-up gauges."
      <button class="link" on.click={ask_to_remove_sample()}>"Start your own log"</button>
    </p>
  }
}

pub view NotFound(what: Str) {
  <title>"Not found"</title>
  <div class="empty">
    <h1>"There's no such {what}"</h1>
    <a class="button" href="/">"Back to the schedule"</a>
  </div>
}
