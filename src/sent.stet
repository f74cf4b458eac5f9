// Routes as players send them. These types are apart from the stored ones, which have no `km`.
import ./calendar { TimeOfDay }
import ./roster { Days, Route, Routes, Stops }

// `km` is ignored. It's here so that a route can be sent back as it was shown.
pub data SentRoute { leaves: TimeOfDay, farms: Stops, days: Days? = none, km: Int = 0 }

pub type SentRoutes = List<SentRoute> where it.size <= 112  // as many as `Routes` holds

pub fn routes(sent: SentRoutes) -> Routes {
  sent.map(route => Route { leaves: route.leaves, farms: route.farms, days: route.days })
}
