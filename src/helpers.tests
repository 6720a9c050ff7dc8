// What the tests of several modules share. A line here is an event without its number.
import ./bill
import ./breakdown { Breakdown }
import ./cause { Causes, Tracker }
import ./event { Event }
import ./model { Model }
import ./protocol
import ./report { Ranking }
import ./timeline { Builder, Timeline }

// ## Models

// README.md's model.
pub const pixel_powers = "IDLE 5 AWAKE 100 SEND 1000 TAIL 600 5000 TAIL 200 10000"

pub fn pixel_model() -> Model { model_of(pixel_powers) }

// The text is what follows the name in a MODEL command.
pub fn model_of(text: Str) -> Model {
  request = protocol.parse("MODEL m {text}") catch _ { panic("that's a model") }
  :define_model(_, model) = request else panic("that's a model")
  model
}

// ## From a run's lines to its reports

pub fn event_of(line: Str) -> Event {
  request = protocol.parse("1 {line}") catch _ { panic("that's an event") }
  :event(numbered) = request else panic("that's an event")
  numbered.event
}

pub fn timeline_of(lines: [Text]) -> Timeline {
  var builder = Builder.new()
  for line in lines { builder.add(event_of(line)) }
  builder.finish()
}

pub fn causes_of(lines: [Text], app: Str) -> Causes {
  var tracker = Tracker.new(app)
  for line in lines { tracker.add(event_of(line)) }
  tracker.finish()
}

pub fn ranking_report(ranking: Ranking, timeline: Timeline, model: Model) -> List<Text> {
  report.ranking_lines(ranking, timeline, bill.replay(timeline, model))
}

// A run, and the causes of one app that it charged.
pub data AppInRun { app: Text, timeline: Timeline, causes: Causes }

pub fn app_in(lines: [Text], app: Str) -> AppInRun {
  AppInRun { app, timeline: timeline_of(lines), causes: causes_of(lines, app) }
}

pub fn AppInRun.breakdown(self, model: Model) -> Breakdown {
  index = @timeline.apps.find(@app) else panic("the app is charged")
  breakdown.replay(@timeline, model, index, @causes)
}

pub fn AppInRun.causes_report(self, model: Model) -> List<Text> {
  report.cause_lines(@timeline, @app, @causes, @breakdown(model))
}
