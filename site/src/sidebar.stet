// The side of the page that the inspector writes on.
import widgets/tabs
import ./code_editor { CodeEditor }
import ./inspection
import ./walk/walk_through { WalkThrough }

table Sheet    | label: Str {
  walk_through | "Walk-through"
  code         | "Sample code"
}

var sheet = Sheet.walk_through

// A new question can come from elsewhere, such as a room's dialog, and has to be seen.
task show_new_question {
  restart on inspection.current.question

  @sheet = :walk_through
}

pub view Sidebar() {
  <aside class="sidebar">
    <tabs.Tabs
      id="sheets"
      aria-label="Sheets"
      items={Sheet.all}
      selected={@sheet}
      on.select={@sheet = value}
    >
      view label(tab) { {tab.label} }
    </tabs.Tabs>
    <tabs.Panel id="sheets">
      // It's only hidden, so that a half-typed answer outlasts a look at the code.
      <div hidden={@sheet != :walk_through}><WalkThrough/></div>
      if @sheet == :code { <CodeEditor/> }
    </tabs.Panel>
  </aside>
}
