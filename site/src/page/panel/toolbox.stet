// The buttons that choose a tool.
import icons { Icon }
import ../game/settings
import ../game/tools { Tool }

table icon_for(tool: Tool) -> icons.Drawing {
  :highway => icons.route
  :charger => icons.plug_zap
  :wind    => icons.wind
  :look    => icons.hand
  :erase   => icons.eraser
  :calm    => icons.feather
  :unplug  => icons.unplug
}

pub view Toolbox() {
  <div class="tools" role="group" aria-label="Tools">
    for tool in Tool.all {
      <button class="plain" aria-pressed={tool == settings.tool} on.click={settings.set_tool(tool)}>
        <Icon name={icon_for(tool)}/>
        {tool.title}
      </button>
    }
  </div>
  <p class="hint">{settings.tool.hint}</p>
}
