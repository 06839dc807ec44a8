// The row of tools under the picture.
import icons { Icon }
import ./brush { Tool }

table hint_for(tool: Tool) -> Str {
  :tunnel => "Digs 4 pellets, or uses 2"
  :wall   => "Uses 3 pellets"
  :garden => "Digs 4 pellets, or uses 3"
  :erase  => "Cancels plans, or takes down"
}

pub view Toolbar() {
  <div class="toolbar" role="group" aria-label="Tools">
    for tool in Tool.all {
      <button
        class="tool-{tool.name}"
        aria-label={tool.label}
        aria-description={hint_for(tool)}
        aria-pressed={brush.tool == tool}
        on.click={brush.choose(tool)}
      >
        match tool {
          :tunnel => <Icon name={icons.route}/>
          :wall => <Icon name={icons.brick_wall}/>
          :garden => <Icon name={icons.sprout}/>
          :erase => <Icon name={icons.eraser}/>
        }
        <span><b>{tool.label} <kbd>{tool.key}</kbd></b><small>{hint_for(tool)}</small></span>
      </button>
    }
  </div>
}
