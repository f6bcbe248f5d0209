// Which topics keep failing, and what people get wrong in them.
import icons { Icon }
import locale
import widgets/tooltips
import ../../src/failures { MissedPoint, PastCheck, TopicReport }
import ../../src/seasons
import ./layout { Shell }

// With no season in the address, it shows the current one.
view FailuresScreen(edit season: Int? = none) at "/failures" in Shell {
  live all_seasons = await Server.seasons.list()
  live reports = await Server.failures.report(@season)
  live current = @all_seasons[0].number
  live shown = @season else @current

  <title>"Failures"</title>
  <header>
    <hgroup>
      <h1>"Which topics keep failing?"</h1>
      <p>
        "The worst come first. A topic is flagged once it has sent back two checks or more, and at least one in four. "
        "For the flag, a check counts as sent back only if someone who counted toward its limit was tested and failed, so absences alone don't flag a topic."
      </p>
    </hgroup>
    <label>
      "Season"
      <select value={@shown} on.change={@season = if value == @current { none } else { value }}>
        for choice in @all_seasons { <option value={choice.number}>{choice.name}</option> }
      </select>
    </label>
  </header>
  if @reports.is_empty() {
    <p class="empty">
      if @shown == @current {
        "This fills in as you sign off checks."
      } else {
        "There's nothing to report for that season."
      }
    </p>
  }
  <div class="stack">
    for report in @reports { <ReportCard report={report}/> }
  </div>
  <tooltips.Tooltips/>
}

view ReportCard(report: TopicReport) {
  <article class="card report" class.flagged={report.keeps_failing}>
    <div class="stack">
      <div class="row">
        <h2><bdi>{report.title}</bdi></h2>
        if report.keeps_failing { <span class="badge danger">"Keeps failing"</span> }
      </div>
      <dl>
        <div><dt>"Checks sent back"</dt><dd>"{report.sent_back} of {report.checks.size}"</dd></div>
        <div><dt>"Workers who failed"</dt><dd>"{report.failed} of {report.tested}"</dd></div>
        <div><dt>"Didn't come"</dt><dd>"{report.no_shows}"</dd></div>
      </dl>
      if report.checks.is_empty() {
        <p class="muted">"It has had only rechecks, which give a crew no verdict."</p>
      } else {
        <h3>"Checks, oldest first. Green cleared the crew, and red sent it back."</h3>
        <ol class="checks" aria-label="Checks, oldest first">
          for check in report.checks { <CheckMark check={check}/> }
        </ol>
      }
    </div>
    <div class="stack">
      <h3>"Most often missed"</h3>
      if report.missed.is_empty() { <p class="muted">"No missed points have been recorded."</p> }
      for missed in report.missed[..min(4, report.missed.size)] {
        <MissedBar missed={missed} failed_results={report.failed_results}/>
      }
    </div>
  </article>
}

view CheckMark(check: PastCheck) {
  live verdict = if check.is_sent_back { "sent back" } else { "cleared" }
  live label = "{check.crew}, {@verdict} on {locale.moment_date(check.at, :month_and_day)}"

  <li class.sent-back={check.is_sent_back}>
    <a href="/lessons/{check.lesson_id}" aria-label={@label} data-tip={@label}>
      <Icon name={if check.is_sent_back { icons.x } else { icons.check }}/>
    </a>
  </li>
}

// The bar's length is the share of the failed results in which this point was missed.
view MissedBar(missed: MissedPoint, failed_results: Int) {
  <div class="missed">
    <bdi>{missed.point}</bdi>
    <b>"{missed.times}"</b>
    <div class="bar"><div style.width="{missed.times * 100 / max(failed_results, 1)}%"></div></div>
  </div>
}
