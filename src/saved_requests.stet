// How state.json holds a request, and a watched vessel's forecast: each as the same flat record.
import ./forecasts { Forecast, Reading, Stretch }
import ./requests { Request }
import ./site { Name, Vessel }

pub data SavedRequest {
  name: Name,
  vessel: Vessel,
  asked_at: Moment,
  latest: Reading,
  trend_from: Reading,
  measured_ml_per_hour: Size = 0,
  stretch: Stretch? = none,
  stretch_ml_per_hour: Size = 0,
  got_short_fill: Bool = false,
  is_automatic: Bool = false,
  is_underfilled: Bool = false,
  ignored_level_at: Moment? = none,
  low_since: Moment? = none,
}

// Nobody is asking, but the record needs an `asked_at`, which `forecast` then ignores.
pub fn of_forecast(forecast: Forecast) -> SavedRequest {
  SavedRequest {
    name: forecast.name,
    vessel: forecast.vessel,
    asked_at: forecast.latest.at,
    latest: forecast.latest,
    trend_from: forecast.trend_from,
    measured_ml_per_hour: forecast.measured_ml_per_hour,
    stretch: forecast.stretch,
    stretch_ml_per_hour: forecast.stretch_ml_per_hour,
    ignored_level_at: forecast.ignored_level_at,
    low_since: forecast.low_since,
  }
}

pub fn of_request(request: Request) -> SavedRequest {
  SavedRequest {
    ..of_forecast(request.forecast),
    asked_at: request.asked_at,
    is_automatic: request.is_automatic,
    got_short_fill: request.is_held_unless_urgent,
    is_underfilled: request.is_withdrawal_barred,
  }
}

pub fn SavedRequest.forecast(self) -> Forecast {
  Forecast {
    name: @name,
    vessel: @vessel,
    latest: @latest,
    trend_from: @trend_from,
    measured_ml_per_hour: @measured_ml_per_hour,
    stretch: @stretch,
    stretch_ml_per_hour: @stretch_ml_per_hour,
    ignored_level_at: @ignored_level_at,
    low_since: @low_since,
  }
}

pub fn SavedRequest.request(self) -> Request {
  Request {
    forecast: @forecast(),
    asked_at: @asked_at,
    is_automatic: @is_automatic,
    is_held_unless_urgent: @got_short_fill,
    is_withdrawal_barred: @is_underfilled,
  }
}
