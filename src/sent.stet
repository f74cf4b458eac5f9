// Routes as players send them. These types are apart from the stored ones, which have no `km`.
import ./calendar { TimeOfDay }
import ./district { Plan, TankerRoutes }
import ./roster { Days, Route, Routes, Stops, max_routes }
import ./tankers { TankerNumber }

// `km` is ignored. It's here so that a route can be sent back as it was shown.
pub data SentRoute { leaves: TimeOfDay, farms: Stops, days: Days? = none, km: Int = 0 }

pub type SentRoutes = List<SentRoute> where it.size <= max_routes

pub fn routes(sent: SentRoutes) -> Routes {
  sent.map(route => Route { leaves: route.leaves, farms: route.farms, days: route.days })
}

pub data SentTanker { number: TankerNumber, routes: SentRoutes }

pub type SentPlan = List<SentTanker>
  where Set.of(it.map(tanker => tanker.number)).size == it.size, "must not list a tanker twice"

pub fn plan(sent: SentPlan) -> Plan {
  sent.map(tanker => TankerRoutes { number: tanker.number, routes: routes(tanker.routes) })
}
