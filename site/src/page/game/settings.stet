// What the user has chosen in the panel. Beginning again leaves all of it as it was.
import ./session { Pace }
import ./tools { Tool }

pub var pace = Pace.normal
pub var tool = Tool.highway

// This is in percent of the usual traffic.
pub var crowds = 100

pub fn set_pace(chosen: Pace) { @pace = chosen }

pub fn set_tool(chosen: Tool) { @tool = chosen }

pub fn set_crowds(percent: Int) { @crowds = percent }
