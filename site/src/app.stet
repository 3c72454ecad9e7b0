// A planner for drone surveys, which shows where rising land shrinks the photographs' overlap.
import ./map/site_map { SiteMap }

view Page() {
  <main><SiteMap/></main>
}
