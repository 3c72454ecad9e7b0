// The tools that work on the map, and the choice of what it shows.
import icons { Icon }
import ../state/workspace { Layer, Tool }

pub view Toolbar() {
  <div class="toolbar">
    <div class="segmented" role="group" aria-label="Tool">
      for tool in Tool.all {
        <button
          aria-pressed={workspace.tool == tool}
          aria-label="{tool.label} tool"
          data-tip={tool.hint}
          on.click={workspace.pick_up(tool)}
        >
          match tool {
            :move => <Icon name={icons.mouse_pointer_2}/>
            :pan => <Icon name={icons.hand}/>
            :block => <Icon name={icons.square_dashed}/>
            :marker => <Icon name={icons.map_pin}/>
            :ground => <Icon name={icons.mountain}/>
          }
          <span class="wide-only">{tool.label}</span>
        </button>
      }
    </div>
    <div class="segmented" role="group" aria-label="Show on the map">
      for layer in Layer.all {
        <button aria-pressed={workspace.layer == layer} on.click={workspace.show(layer)}>
          {layer.label}
        </button>
      }
    </div>
  </div>
}
