// The panel beside the map: the summary, a tab for each part of the plan, and the verdict.
import widgets/tabs
import ../state/workspace { Tab }
import ./blocks { Blocks }
import ./equipment { Equipment }
import ./flights { Flights }
import ./ground { GroundPanel }
import ./markers { Markers }
import ./summary { Summary }
import ./verdict { Verdict }

pub view SidePanel() {
  <aside class="side-panel">
    <Summary/>
    <tabs.Tabs
      id="parts"
      aria-label="Parts of the plan"
      items={Tab.all}
      selected={workspace.tab}
      on.select={workspace.open(value)}
    >
      view label(tab) { {tab.label} }
    </tabs.Tabs>
    <tabs.Panel id="parts" class="panel">
      match workspace.tab {
        :blocks => <Blocks/>
        :ground => <GroundPanel/>
        :markers => <Markers/>
        :equipment => <Equipment/>
        :flights => <Flights/>
      }
    </tabs.Panel>
    // It comes last, so that the fields don't move when it grows or shrinks.
    <Verdict/>
  </aside>
}
