// All the figures and verdicts that a report gives, whichever way it's laid out.
import ./bounds { Plausible }
import ./calendar { Calendar }
import ./season { Day, Season }
import ./stages { Stage, Verdict }
import ./wave { Thresholds }
import ./weather_file { WeatherFile }

// What the grower asks about a weather file.
pub data Request {
  season: Season,
  thresholds: Thresholds,
  plausible: Plausible,
  calendar: Calendar? = none,  // This is none if there's no limits file.
  stages: List<Stage> = [],
}

pub data Findings { request: read Request, days: List<Day>, verdicts: List<(Stage, Verdict)> }

pub fn Findings.new(file: WeatherFile, request: Request) -> Findings {
  days = request.season.tally(file, request.calendar, request.plausible, request.thresholds)
  last_reading = file.last_reading()
  verdicts = request.stages.map(stage => (stage, stages.judge(days, stage.target, last_reading)))
  Findings { request, days, verdicts }
}
