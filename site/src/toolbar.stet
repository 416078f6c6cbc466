// The tools, in the order in which a new part needs them.
import icons { Icon }
import ./commands { commands }
import ./document
import ./editor { Tool }
import ./sketch

pub view Toolbar() {
  <div class="toolbar" role="group" aria-label="Tools">
    for tool in Tool.all {
      command = commands.first_where(it => it.id == :use(tool)) else continue
      <button
        class="ghost"
        aria-label="{tool.label} tool"
        aria-pressed={tool == editor.tool and not sketch.is_open}
        disabled={sketch.is_open}
        data-tip={command.label}
        data-tip-keys={command.keys.upper_ascii()}
        on.click={editor.use_tool(tool)}
      >
        <ToolIcon tool={tool}/>
        <span>{tool.label}</span>
        if tool == :stop and not sketch.is_open { <small>"{document.layout.stops.size}/3"</small> }
      </button>
    }
  </div>
}

view ToolIcon(tool: Tool) {
  <Icon
    name={match tool {
      :move => icons.mouse_pointer_2
      :outline => icons.pentagon
      :rough => icons.activity
      :datum => icons.flag
      :measure => icons.crosshair
      :stop => icons.circle_dot
      :clamp => icons.arrow_down_to_line
    }}
  />
}
