// The column beside the plate: the verdict, and a tab for each kind of finding.
import widgets/tabs
import ./dirt_panel { DirtPanel }
import ./findings { Topic }
import ./hold_panel { HoldPanel, VerdictCard }
import ./sketch
import ./sketch_views { SketchGuide }
import ./suggest_panel { SuggestPanel }

pub view SideColumn() {
  <aside class="findings" aria-label="Findings">
    if sketch.is_open {
      <SketchGuide/>
    } else {
      <VerdictCard/>
      <tabs.Tabs
        id="topics"
        aria-label="Findings"
        items={Topic.all}
        selected={findings.topic}
        on.select={findings.show_topic(value)}
      >
        view label(topic) { {topic.label} }
      </tabs.Tabs>
      <tabs.Panel id="topics" class="topic">
        match findings.topic {
          :hold => <HoldPanel/>
          :dirt => <DirtPanel/>
          :suggest => <SuggestPanel/>
        }
      </tabs.Panel>
    }
  </aside>
}
