import page
import ../state/session
import ./error_plot { ErrorPlot }
import ./scale { covering }
import ./survey_plot { SurveyPlot }
import ./trend_plot { TrendPlot }

// The plots share one x scale. They're drawn at their real width, so their text never shrinks.
pub view Charts() {
  var width = 800.0
  live points = session.dataset.points
  live x = covering(@points.map(point => point.x), 0.02, 48.0, @width - 10.0)

  task measure {
    await page.watch_rect("#charts", box => {
      if box is some(found) { @width = max(found.width, 200.0) }
    })
  }

  <div id="charts" class.crowded={F64(@points.size) > @width / 2.0}>
    <TrendPlot x={@x} width={@width}/>
    <ErrorPlot x={@x} width={@width}/>
    <SurveyPlot x={@x} width={@width}/>
  </div>
}
