// What the service makes of the numbers.
import json { Json }
import server/http { Request, SignedIn }
import server/verbs { Verbs }
import ../forecast { Forecast, forecast }
import ../names { MenuName }
import ../recommendation { Recommendation, recommendations }
import ../state { database }
import ../stock { Stock, stocks }

pub fn add_routes(edit router: http.Router<Text>) {
  router.read("GET /weddings/:wedding/functions/:id/recommendations", recommend)
  router.read("GET /weddings/:wedding/functions/:id/stock", show_stock)
  router.read("GET /weddings/:wedding/forecasts", list_forecasts)
}

data Recommendations is Json {
  menus: List<Recommendation>,
  next_deadline: Moment?,
  unmet_needs: Map<MenuName, Int>,
}

fn recommend(caller: SignedIn<Text>, request: Request, wedding: Str, id: Str) -> Recommendations {
  now = Clock.now()
  database.read(request, state => {
    viewer = state.viewer(caller.id, wedding, :plan)
    function = state.open_function(viewer, id)
    headcount = state.headcount(viewer, id, function)
    Recommendations {
      menus: recommendations(function, headcount, now),
      next_deadline: function.next_deadline(now),
      unmet_needs: headcount.unmet_needs(function),
    }
  })
}

data StockReport is Json { menus: List<Stock>, unmet_needs: Map<MenuName, Int> }

fn show_stock(caller: SignedIn<Text>, request: Request, wedding: Str, id: Str) -> StockReport {
  database.read(request, state => {
    viewer = state.viewer(caller.id, wedding, :look)
    function = state.open_function(viewer, id)
    headcount = state.headcount(viewer, id, function)
    StockReport { menus: stocks(function, headcount), unmet_needs: headcount.unmet_needs(function) }
  })
}

data Forecasts is Json { forecasts: List<Forecast> }

fn list_forecasts(caller: SignedIn<Text>, request: Request, wedding: Str) -> Forecasts {
  now = Clock.now()
  database.read(request, state => {
    viewer = state.viewer(caller.id, wedding, :plan)
    schedule = state.functions_in_order(viewer)
    var forecasts = List<Forecast>()
    for (id, function) in schedule {
      if function.has_started(now) { continue }
      forecasts.push(forecast(id, function, schedule, state.headcount(viewer, id, function), now))
    }

    Forecasts { forecasts }
  })
}
