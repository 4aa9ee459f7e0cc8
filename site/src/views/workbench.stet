// The author's tools beside the form. In a narrow window, the form is one more tab.
import extra/panes { Pane, Panes }
import widgets/tabs
import ./editor { Editor }
import ./guide { Guide }
import ./preview { Preview }
import ./reorder { Reorder }

table Tab | label: Str {
  write   | "Write"
  reorder | "Reorder"
  form    | "Form"
  guide   | "Guide"
}

const side_by_side = [Pane { label: "Text", least: 320 }, Pane { label: "Paper", least: 400 }]

var chosen = Tab.write
var is_narrow = is_window_narrow()

live offered = Tab.all.filter(tab => tab != :form or @is_narrow)
live selected: Tab = if @offered.has(@chosen) { @chosen } else { :write }

fn is_window_narrow() -> Bool { Window.size().0 < 800 }

task follow_window {
  loop {
    await Window.wait_for(["resize"])
    @is_narrow = is_window_narrow()
  }
}

pub view Workbench() {
  <main>
    if @is_narrow {
      <Tools/>
    } else {
      <Panes panes={side_by_side}>
        view pane(index) {
          if index == 0 { <Tools/> } else { <Preview/> }
        }
      </Panes>
    }
  </main>
}

view Tools() {
  <div class="tools">
    <tabs.Tabs
      id="tools"
      aria-label="Tools"
      items={@offered}
      selected={@selected}
      on.select={@chosen = value}
    >
      view label(tab) { {tab.label} }
    </tabs.Tabs>
    <tabs.Panel id="tools">
      // The text and the form are only hidden, so that each keeps its place and the form can print.
      <div class="tool" class.away={@selected != :write}><Editor/></div>
      if @is_narrow {
        <div class="tool" class.away={@selected != :form}><Preview/></div>
      }
      if @selected == :reorder { <Reorder/> }
      if @selected == :guide { <Guide/> }
    </tabs.Panel>
  </div>
}
